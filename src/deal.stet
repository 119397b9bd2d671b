// Deals only mornings that can be won, and without guessing.
import random
import ./head_porter
import ./hotel { Time }
import ./morning { Morning }
import ./round { Visit }
import ./shifts { Shift }

// A morning as it stands at five o'clock, with the head porter's round for it.
pub type Deal {
  pub readonly seed: u32,
  pub readonly shift: Shift,
  pub readonly start: Morning,
  pub readonly visits: List<Visit>,
}
  claim @start.now == 0 and @start.peeks.is_empty() and @start.pairs.is_muddled()
  claim round.wins(@visits, @start)
  claim @start.book.has_remarks_for(@shift) and @start.book.names_every_owner()

// It has no clock or other source of chance, so a shift and a seed always give the same morning.
pub fn Deal.new(seed: u32, shift: Shift) -> Deal uses nothing {
  claim result.seed == seed and result.shift == shift

  var start = Morning.new(seed, shift), spare_seeds = random.new(seed)
  loop {
    if not start.book.needs_a_guess()
        and head_porter.propose(start) is some(visits)
        and round.wins(visits, start) {
      return Deal { seed, shift, start, visits }
    }

    start = Morning.new(spare_seeds.next(), shift)
  }
}

pub fn Deal.time_to_beat(self) -> Time {
  @visits.last()?.time else panic("a muddled morning was won without moving a pair")
}

pub fn Deal.name(self) -> Text { "{@shift.name} morning {@seed}" }
