import ./report { Report }
import ./samples { timetable }

// Makes only the moves, and takes nothing else that the round says on trust.
fn Deal.outcome(self) -> Report {
  var today = copy @start
  for visit in @visits {
    for direction in visit.route { today.walk(direction) }
    today.use_hand(visit.hand)
  }

  today.wait(480)
  Report.new(today)
}

test "the head porter sends all forty guests off in their own shoes" (seed: u32, shift: Shift) {
  expect Deal.new(seed, shift).outcome() == Report { in_own_shoes: 40, swaps: [], complaints: [] }
}

// Why the first morning that's dealt for a number may be turned down.
type Flaw = needs_a_guess | has_no_round

test "a morning with either flaw is dealt differently, with the same times and trains" {
  set_time_limit(120s)
  deals = List.filled_by(200, seed => Deal.new(u32(seed), :rush))
  var flaws = Set<Flaw>()
  for dealt in deals {
    first = Morning.new(dealt.seed, :rush)
    if dealt.start == first { continue }

    flaws.add(if first.book.needs_a_guess() { :needs_a_guess } else { :has_no_round })
    expect timetable(dealt.start.book) == timetable(first.book)
    expect dealt.outcome() == Report { in_own_shoes: 40, swaps: [], complaints: [] }
    expect dealt == Deal.new(dealt.seed, :rush)
    expect deals.count(other => other.start == dealt.start) == 1
  }

  expect flaws.size == Flaw.all.size
}

test "no two guests without a remark have the same size, style and wear" (seed: u32) {
  written = Deal.new(seed, :rush).start.book.guests
    .filter(guest => not guest.has_remark)
    .map(guest => (guest.clues.size, guest.clues.luggage.style, guest.clues.trade.wear))
  expect Set.of(written).size == 12
}
