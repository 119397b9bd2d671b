import ./hotel { Direction, gong_time }
import ./overheard
import ./samples { pair_of, room_at }
import ./shifts { Shift }
import ./whereabouts { Hand }

test "a swap is listed, and so is the complaint of the guest it leaves shoeless" {
  var today = Morning.new(1, :usual)
  today.wait(gong_time)
  outcome = Report.new(today)
  expect outcome.tally() == "6 swaps, 84 complaints" and outcome.in_own_shoes == 0
  expect outcome.verdict().starts_with("Leave your cap")

  first = outcome.swaps[0]
  expect first.line(today.book) == "Mr Larkspur (207) left in the bed slippers of Mrs Quill (104)."

  owners = outcome.complaints.filter(seen => seen.room == first.pair.owner)
  expect owners.map(seen => overheard.peek_line(today.book, seen))
    == ["7:00 Mrs Quill (104) complains of a stranger's size 8 dancing shoes."]
}

test "the verdict follows the count, and only a spotless morning is praised" {
  (fewest, most, words) = each(
    (40, 40, "got their own in the end"),
    (36, 39, "These things happen"),
    (25, 35, "out of your wages"),
    (10, 24, "on pots"),
    (0, 9, "Leave your cap"),
  )
  in_own_shoes = each(fewest..=most)
  rings = each(0, 1, 100)
  complaints =
    List.filled(rings, Peek { time: gong_time, room: room_at(101), reaction: :rings_desk })
  outcome = Report { in_own_shoes, swaps: [], complaints }
  expect outcome.verdict()
    .contains(if in_own_shoes == 40 and rings == 0 { "Splendid" } else { words })
}

type Pause = Int where 0 <= it <= 40

// Chance visits seldom bring a pair to its owner, so take_home does.
type Move = walk(Direction) | visit(Room, Hand) | take_home(Room, Hand) | pause(Pause)

data PlainList { in_own_shoes: Int, swaps: List<(Int, Int)>, complaints: List<(Int, Int)> }

// Works the list out from the rules, given which pair (by its owner) was on each mat at each tick.
fn plain_list(guest_book: Book, mats_by_tick: [List<Int?>]) -> PlainList {
  var in_own_shoes = 0, swaps = List<(Int, Int)>(), complaints = List<(Int, Int)>()
  for room, guest in guest_book.guests {
    var time: Int = guest.call?.time else 480, is_dressed = guest.call?.has_train else true
    loop {
      if mats_by_tick[time - 1][room] is some(owner) {
        found = guest_book.guests[owner].clues
        fits = found.size == guest.clues.size and found.luggage.style == guest.clues.luggage.style
        if is_dressed and fits {
          if owner == room { in_own_shoes += 1 } else { swaps.push((owner, room)) }
          break
        }

        if is_dressed { complaints.push((time, room)) }
      } else {
        complaints.push((time, room))
      }

      if time == 480 { break }
      (time, is_dressed) = (min(time + 40, 480), true)
    }
  }

  PlainList { in_own_shoes, swaps: swaps.sorted(), complaints: complaints.sorted() }
}

// Records the mats for the ticks that one action took. A pair that was put on during it was on its
// wearer's mat until then.
fn record(edit mats_by_tick: List<List<Int?>>, before: Morning, after: Morning) {
  var mats = List<Int?>.filled(room_count, none)
  for owner, place in after.pairs.places {
    if place is :mat(room) { mats[room] = owner }
    if place is :feet(room) and before.pairs.places[owner] != place { mats[room] = owner }
  }

  mats_by_tick.grow_to(after.now, mats)
}

fn act(edit today: Morning, edit mats_by_tick: List<List<Int?>>, action: fn(edit Morning)) {
  before = today
  action(edit today)
  record(edit mats_by_tick, before, today)
}

fn visit(edit today: Morning, edit mats_by_tick: List<List<Int?>>, room: Room, hand: Hand) {
  for direction in today.porter.route_to(room) {
    act(edit today, edit mats_by_tick, (edit day) => day.walk(direction))
  }

  act(edit today, edit mats_by_tick, (edit day) => day.use_hand(hand))
}

test "whatever the porter does, the list matches a plain reading of the rules" (
  seed: u32,
  shift: Shift,
  moves: List<Move>,
) {
  var today = Morning.new(seed, shift), mats = List<List<Int?>>()
  for move in moves {
    match move {
      :walk(direction) => act(edit today, edit mats, (edit day) => day.walk(direction))
      :pause(ticks) => act(edit today, edit mats, (edit day) => day.wait(ticks))
      :visit(room, hand) => visit(edit today, edit mats, room, hand)
      :take_home(owner, hand) => if today.pairs.places[owner] is :mat(room) {
        visit(edit today, edit mats, room, hand)
        visit(edit today, edit mats, owner, hand)
      }
    }
  }

  act(edit today, edit mats, (edit day) => day.wait(gong_time))
  outcome = Report.new(today)
  plain = plain_list(today.book, mats)
  expect outcome.in_own_shoes == plain.in_own_shoes
  expect outcome.swaps.map(listed => (Int(listed.pair.owner), Int(listed.wearer))) == plain.swaps
  expect outcome.complaints.map(seen => (Int(seen.time), Int(seen.room))) == plain.complaints
}

test "one swap or one complaint is enough to spoil a morning" {
  clean = Report { in_own_shoes: 40, swaps: [], complaints: [] }
  expect clean.is_spotless()
  expect not Report {
    ..clean,
    swaps: [Swap { wearer: room_at(101), pair: pair_of(102) }],
  }.is_spotless()

  expect not Report {
    ..clean,
    complaints: [Peek { time: 60, room: room_at(101), reaction: :rings_desk }],
  }.is_spotless()
}

test "times are compared to the second, and only after a spotless morning" {
  clean = Report { in_own_shoes: 40, swaps: [], complaints: [] }
  (done_at, clock, standing) =
    each((340, "6:25:00", "quicker"), (341, "6:25:15", "level"), (342, "6:25:30", "slower"))
  expect clean.race_line(done_at, 341)
    == "You were done at {clock}, and the head porter at 6:25:15. You were {standing}."

  rung = Report {
    ..clean,
    complaints: [Peek { time: 60, room: room_at(101), reaction: :rings_desk }],
  }

  expect rung.race_line(done_at, 341) == "Press p to see how it could have been done."
}
