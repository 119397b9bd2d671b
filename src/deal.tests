import ./book
import ./report { Report }

// Makes only the moves, and takes nothing else that the round says on trust.
fn Deal.outcome(self) -> Report {
  var today = copy @start
  for visit in @visits {
    for direction in visit.route { today.walk(direction) }
    today.use_hand(visit.hand)
  }

  today.wait(480)
  Report.new(today)
}

test "the head porter sends all forty guests off in their own shoes" (seed: u32, shift: Shift) {
  expect Deal.new(seed, shift).outcome() == Report { in_own_shoes: 40, swaps: [], complaints: [] }
}

fn timetable(today: Morning) -> List<book.EarlyCall> { today.book.calls().map(((_, call)) => call) }

test "a morning that he can't win is dealt differently, with the same times and trains" {
  deals = List.filled_by(200, seed => Deal.new(u32(seed), :rush))
  changed = deals.filter(dealt => dealt.start != Morning.new(dealt.seed, :rush))
  expect not changed.is_empty()
  for dealt in changed {
    expect timetable(dealt.start) == timetable(Morning.new(dealt.seed, :rush))
    expect dealt.outcome() == Report { in_own_shoes: 40, swaps: [], complaints: [] }
    expect dealt == Deal.new(dealt.seed, :rush)
    expect deals.count(other => other.start == dealt.start) == 1
  }
}
