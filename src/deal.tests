import codec
import sha256
import ./report { Report }
import ./samples { timetable }

// Makes only the moves, and takes nothing else that the round says on trust.
fn Deal.outcome(self) -> Report {
  var today = copy @start
  for visit in @visits {
    for direction in visit.route { today.walk(direction) }
    today.use_hand(visit.hand)
  }

  today.wait(480)
  Report.new(today)
}

test "the head porter sends all forty guests off in their own shoes" (seed: u32, shift: Shift) {
  expect Deal.new(seed, shift).outcome() == Report { in_own_shoes: 40, swaps: [], complaints: [] }
}

// Why the first morning that's dealt for a number may be turned down.
type Flaw = needs_a_guess | has_no_round

test "a morning with either flaw is dealt differently, with the same times and trains" {
  set_time_limit(120s)
  deals = List.filled_by(200, seed => Deal.new(u32(seed), :rush))
  var flaws = Set<Flaw>()
  for dealt in deals {
    first = Morning.new(dealt.seed, :rush)
    if dealt.start == first { continue }

    flaws.add(if first.book.needs_a_guess() { :needs_a_guess } else { :has_no_round })
    expect timetable(dealt.start.book) == timetable(first.book)
    expect dealt.outcome() == Report { in_own_shoes: 40, swaps: [], complaints: [] }
    expect dealt == Deal.new(dealt.seed, :rush)
    expect deals.count(other => other.start == dealt.start) == 1
  }

  expect flaws.size == Flaw.all.size
}

test "no two guests without a remark have the same size, style and wear" (seed: u32) {
  written = Deal.new(seed, :rush).start.book.guests
    .filter(guest => not guest.has_remark)
    .map(guest => (guest.clues.size, guest.clues.luggage.style, guest.clues.trade.wear))
  expect Set.of(written).size == 12
}

fn Morning.as_text(self) -> Text {
  guests = @book.guests.map(
    guest => "{guest.name} {guest.clues} {guest.call.map(call => "{call}") else ""}"
  )
  "{guests} {@pairs.places}"
}

// Players can share a morning by its shift and number, so a change to dealing mustn't alter these.
fn digest(numbers: [u32], shift: Shift) -> Text {
  mornings = numbers.map(number => Deal.new(number, shift).start.as_text())
  codec.hex(sha256.sha256(mornings.join("\n")))
}

test "usual mornings 0 to 99 match their saved digest" {
  expect digest(List.filled_by(100, number => u32(number)), :usual)
    == "a75bd78a369c80fa2ff01d876c9ff3799d77e7f26f9fb945b3054e7e463363fa"
}

test "quiet mornings 0 to 99 match their saved digest" {
  expect digest(List.filled_by(100, number => u32(number)), :quiet)
    == "b9b4c4a5910ac6e2f8489f7d5ad8cb052a79d1cd68192fb893eabbd3cc3d2680"
}

test "the rush mornings below 100 whose first book needs no guess match their saved digest" {
  numbers: List<u32> = [
    1, 2, 8, 13, 18, 19, 24, 26, 29, 30, 32, 36, 39, 41, 43, 45, 48, 50,
    51, 52, 58, 60, 61, 62, 66, 67, 68, 76, 78, 79, 81, 89, 90, 93, 95, 99,
  ]
  expect digest(numbers, :rush)
    == "d2d7c0c424c96d4e45a6f7947e574419e310314bb91457e58eb0145b0cfc110f"
}
