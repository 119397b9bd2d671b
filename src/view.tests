// What holds across screens. The tests of each one are in screens/.
import ./book { Pair }
import ./deal { Deal }
import ./errands
import ./hotel { door_number }
import ./samples { Minutes, pair_of }
import ./screens/harness { Game, Inputs, end_key, keys_for, screen_after, small }
import ./screens/reading { has_a_remark }
import ./shifts { Shift }

test "arrows and letters walk alike, and the clock follows" {
  screen = screen_after("kkjllh")
  expect screen == screen_after("\x1b[A\x1b[A\x1b[B\x1b[C\x1b[C\x1b[D")
  expect screen.contains("5:02:00") and screen.contains("@ 206")
}

test "the keys do to the morning just what they say" (seed: u32, shift: Shift, inputs: Inputs) {
  set_time_limit(120s)
  var game = Game.new(seed, shift), today = Deal.new(seed, shift).start
  for input in inputs {
    match input {
      :left => today.walk(:left)
      :right => today.walk(:right)
      :up => today.walk(:up)
      :down => today.walk(:down)
      :left_hand => today.use_hand(:left)
      :right_hand => today.use_hand(:right)
      :minute => today.wait(4)
      :look | :chalk | :read_book | :read_key | :read_help | :almost_wait => {}
    }

    _ = game.press(input.keys)
    expect game.state.today == today
  }
}

test "no keys panic, on a screen of any size" (
  seed: u32,
  shift: Shift,
  choices: List<u8>,
  columns: u8,
  rows: u8,
) {
  set_time_limit(120s)
  var game = Game.new(seed, shift)
  _ = game.press("")
  for choice in choices {
    events = game.session.active_events()
    game.session.send_event(events[choice % events.size])
    expect not game.press("").contains("…")
    if game.session.has_quit() { return }
  }

  expect game.resize((columns, rows)) succeeds
}

test "a wider terminal has the same screen in its middle" {
  var game = Game.new(7)
  narrow = game.press(each("", "?", "b", "gy")).lines().map(line => "{line.trim_end()}")
  wide = game.resize((100, 24)).lines().map(line => "{line.trim_end()}")
  expect wide == narrow.map(line => "{(" ".repeat(10) + line).trim_end()}")
}

test "the instructions, the corridors and the list each show the shift and the whole number" {
  shift = each(Shift.all)
  var game = Game.new(4294967295, shift)
  top = game.press(each("?", "", ".".repeat(119), "gy")).lines()[0]
  expect top.contains("{shift.name} morning 4294967295 ") and not top.contains("…")
}

test "s deals the same number on each shift in turn, until the clock has moved" {
  var game = Game.new(7)
  expect game.press("?s").starts_with("╭ Shoes at Every Door: rush morning 7 ")
  expect game.press("\r") == screen_after("", 7, :rush)
  expect game.press("s") == screen_after("", 7, :quiet)
    and game.press("s") == screen_after("", 7, :usual)

  screen = game.press("l")
  expect game.press("s") == screen
  expect screen.starts_with("5:00:15") and screen.contains("usual morning 7 ")
}

test "s works, and is mentioned, on the instructions and in the corridors before the clock moves" {
  var game = Game.new(7)
  (moves, has_moved) =
    each(("", false), ("jz\t1", false), ("lgyr", false), ("l", true), (".", true))
  page = each("", "?")
  expect game.press(moves + page).contains("s next shift") != has_moved

  before = game.state
  screen = game.press("s")
  expect game.state.screen == before.screen and not screen.contains("…")
  expect if has_moved { game.state == before } else { screen.contains("rush morning 7 ") }
}

test "s does nothing outside the instructions and the corridors, or on a small terminal" {
  var game = Game.new(7)
  (keys, size) = each(
    ("b", (80, 24)),
    ("c", (80, 24)),
    ("g", (80, 24)),
    ("gy", (80, 24)),
    ("gyp", (80, 24)),
    ("", small),
  )
  _ = game.press(keys)
  screen = game.resize(size)
  expect game.press("s") == screen and game.state.deal.shift is :usual
  expect not screen.contains("s next shift")
}

test "a shift and a number give the same morning, by s, r or n" (
  seed: u32,
  shift: Shift,
  inputs: Inputs,
) {
  set_time_limit(120s)
  played = keys_for(inputs) + "gy"
  (first_seed, first_shift, keys): (u32, Shift, Text) =
    each((seed, shift.next(), "ss"), (seed, shift, played + "r"), (seed -% 1, shift, played + "n"))
  var game = Game.new(first_seed, first_shift)
  _ = game.press(keys)
  expect game.state == App.new(seed, shift)
}

// Fetches a guest's own pair in the left hand and a lookalike in the right. Leaves one of them at
// the guest's door, and ends on the stairs with empty hands.
fn game_after_leaving(own: Pair, lookalike: Pair, is_swapped: Bool) -> Game {
  var game = Game.new()
  own_mat = errands.mat_of(game.state.today, own)
  lookalike_mat = errands.mat_of(game.state.today, lookalike)
  (given, kept) = if is_swapped { ("x", "z") } else { ("z", "x") }
  visits = [
    (own_mat, "z"),
    (lookalike_mat, "x"),
    (own.owner, given),
    (lookalike_mat, kept),
    (own_mat, given),
  ]
  for (room, key) in visits {
    _ = game.go(room)
    _ = game.press(key)
  }

  while game.state.today.porter.room() is not none { _ = game.press("h") }
  game
}

test "no screen gives a swap away before the gong" {
  set_time_limit(120s)

  // The first of these guests goes back in to dress, and the second has a train.
  (own, lookalike) = each((pair_of(405), pair_of(102)), (pair_of(301), pair_of(202)))
  var right = game_after_leaving(own, lookalike, false)
  var wrong = game_after_leaving(own, lookalike, true)
  while not right.state.today.is_over() {
    for keys in ["", "b", "b"] {
      expect right.frame_after(keys).runs() == wrong.frame_after(keys).runs()
    }

    _ = right.press(".")
    _ = wrong.press(".")
  }

  expect right.state.today.pairs.pair_at(:feet(own.owner)) == own
  expect wrong.state.today.pairs.pair_at(:feet(own.owner)) == lookalike
  swap_line = "({door_number(own.owner)}) left in the"
  expect wrong.press("").contains(swap_line) and not right.press("").contains(swap_line)
}

test "on the rush shift, a remark is only ever shown beside a guest with no train" (
  seed: u32,
  minutes: Minutes,
  is_tall: Bool,
  inputs: Inputs,
) {
  set_time_limit(120s)
  var game = Game.at(seed, :rush, minutes, is_tall)

  // Then every other screen but the key, which lists all the remarks and no guests.
  tour: List<Str> = ["b", end_key, "b?", "?q", "ng", "y", end_key, "p"]
  for keys in inputs.map(input => input.keys) + tour {
    screen = game.press(keys)
    writers = game.state.today.book.guests.filter(guest => not (guest.call?.has_train else false))
    for line in screen.lines() {
      if has_a_remark(line) {
        expect writers.any(
          guest => line.contains(guest.name) and line.contains(guest.clues.remark.words)
        )
      }
    }

    if game.session.has_quit() { return }
  }
}
