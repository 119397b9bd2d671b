import ./book { Guest, Pair }
import ./deal { Deal }
import ./errands
import ./hotel { Room, door_number, room_count }
import ./screens/harness { Game, Inputs, Minutes, end_key, keys_for, screen_after }
import ./screens/reading {
  evenly_spaced, has_a_remark, has_roof, lines_under, no_remark, shows_pair,
}
import ./shifts { Shift }

test "arrows and letters walk alike, and the clock follows" {
  screen = screen_after("kkjllh")
  expect screen == screen_after("\x1b[A\x1b[A\x1b[B\x1b[C\x1b[C\x1b[D")
  expect screen.contains("5:02:00") and screen.contains("@ 206")
}

test "a small terminal pauses the game" {
  var game = Game.new(size: each((79, 24), (80, 23)))
  expect game.press("lz").contains("Enlarge") and game.state.today.now == 0
  _ = game.press("q")
  expect game.session.has_quit()
}

test "quitting and waiting for the gong both ask first" {
  var game = Game.new()
  expect game.press(each("lq", "lg")).contains("y yes")
  expect game.press("lz{each("n", "\x1b")}") == screen_after("l") and not game.session.has_quit()
}

test "no keys panic, on a screen of any size" (
  seed: u32,
  shift: Shift,
  choices: List<u8>,
  columns: u8,
  rows: u8,
) {
  set_time_limit(120s)
  var game = Game.new(seed, shift)
  _ = game.press("")
  for choice in choices {
    events = game.session.active_events()
    game.session.send_event(events[choice % events.size])
    expect not game.press("").contains("…")
    if game.session.has_quit() { return }
  }

  expect game.resize((columns, rows)) succeeds
}

test "the keys do to the morning just what they say" (seed: u32, shift: Shift, inputs: Inputs) {
  set_time_limit(120s)
  var game = Game.new(seed, shift), today = Deal.new(seed, shift).start
  for input in inputs {
    match input {
      :left => today.walk(:left)
      :right => today.walk(:right)
      :up => today.walk(:up)
      :down => today.walk(:down)
      :left_hand => today.use_hand(:left)
      :right_hand => today.use_hand(:right)
      :minute => today.wait(4)
      :look | :chalk | :read_book | :read_key | :read_help | :almost_wait => {}
    }

    _ = game.press(input.keys)
    expect game.state.today == today
  }
}

// Fetches a guest's own pair in the left hand and a lookalike in the right. Leaves one of them at
// the guest's door, and ends on the stairs with empty hands.
fn game_after_leaving(own: Pair, lookalike: Pair, is_swapped: Bool) -> Game {
  var game = Game.new()
  own_mat = errands.mat_of(game.state.today, own)
  lookalike_mat = errands.mat_of(game.state.today, lookalike)
  (given, kept) = if is_swapped { ("x", "z") } else { ("z", "x") }
  visits = [
    (own_mat, "z"),
    (lookalike_mat, "x"),
    (own.owner, given),
    (lookalike_mat, kept),
    (own_mat, given),
  ]
  for (room, key) in visits {
    _ = game.go(room)
    _ = game.press(key)
  }

  while game.state.today.porter.room() is not none { _ = game.press("h") }
  game
}

test "no screen gives a swap away before the gong" {
  set_time_limit(120s)

  // The first of these guests goes back in to dress, and the second has a train.
  (own, lookalike) =
    each((Pair { owner: 34 }, Pair { owner: 1 }), (Pair { owner: 20 }, Pair { owner: 11 }))
  var right = game_after_leaving(own, lookalike, false)
  var wrong = game_after_leaving(own, lookalike, true)
  while not right.state.today.is_over() {
    for keys in ["", "b", "b"] {
      expect right.frame_after(keys).runs() == wrong.frame_after(keys).runs()
    }

    _ = right.press(".")
    _ = wrong.press(".")
  }

  expect right.state.today.pairs.pair_at(:feet(own.owner)) == own
  expect wrong.state.today.pairs.pair_at(:feet(own.owner)) == lookalike
  swap_line = "({door_number(own.owner)}) left in the"
  expect wrong.press("").contains(swap_line) and not right.press("").contains(swap_line)
}

test "q does in the key what it does in the whole book" {
  var in_key = Game.new(), in_book = Game.new()
  (before, after) = each(("", "q"), ("l", "q"), ("l", "qn"), ("l", "qy"))
  screens = (in_key.press("{before}c{after}"), in_book.press("{before}b{after}"))
  expect in_key.session.has_quit() == in_book.session.has_quit()
  expect in_key.session.has_quit() or screens.0 == screens.1
}

const small = (70, 20)
const quit_question = "Quit, and give up this morning?"

test "q asks first on a small terminal, and goes on asking when it's enlarged" {
  var game = Game.new(7)
  playing = game.press("l")
  paused = game.resize(small)
  expect game.press("q").contains(quit_question) and not game.session.has_quit()
  expect game.press(each("n", "\x1b")) == paused and game.press("l") == paused
  expect game.resize((80, 24)) == playing
  expect playing.starts_with("5:00:15") and playing.contains("(106)")

  _ = game.resize(small)
  _ = game.press("q")
  expect game.resize((80, 24)).contains(quit_question) and not game.session.has_quit()
  _ = game.press("y")
  expect game.session.has_quit()
}

test "the question about the gong can't be answered while a small terminal hides it" {
  var game = Game.new(7)
  asking = game.press("lg")
  _ = game.resize(small)
  _ = game.press(each("y", "n", "\x1b", "qn"))
  expect game.resize((80, 24)) == asking
  expect asking.starts_with("5:00:15") and not game.session.has_quit()
}

test "on a small terminal, q quits at once before the first move and after the gong" {
  var game = Game.new(7)
  _ = game.press(each("", "g", "c", "gy", "lgy", "gyp"))
  _ = game.resize(small)
  _ = game.press("q")
  expect game.session.has_quit()
}

// The keys that open or answer a question, and some others that shouldn't.
table Press | key: Str {
  quit      | "q"
  yes       | "y"
  no        | "n"
  escape    | "\x1b"
  gong      | "g"
  book      | "b"
  clues     | "c"
  help      | "?"
  step      | "l"
  hand      | "z"
  chalk     | "3"
}

table Window | size: (Int, Int) {
  full       | (80, 24)
  narrow     | (79, 24)
  short      | (80, 23)
  tiny       | (32, 3)
}

type Presses = List<(Window, Press)> where it.size <= 20

fn Game.check_press(edit self, window: Window, press: Press) {
  shown = @resize(window.size)
  before = @state
  was_asking = shown.contains(quit_question)
  is_quit_key = press is :quit and not shown.contains("until the gong?")
  is_at_stake = 0 < before.today.now < hotel.gong_time

  screen = @press(press.key)
  expect @session.has_quit()
    == if was_asking { press is :yes } else { is_quit_key and not is_at_stake }
  if @session.has_quit() { return }

  is_asking = if was_asking { press is not :no | :escape } else { is_quit_key }
  expect screen.contains(quit_question) == is_asking and (screen.contains("y yes") or not is_asking)
  if window is not :full {
    expect screen.contains("The hotel needs") != is_asking
    expect @state.today == before.today and @state.chalk_marks == before.chalk_marks
    expect @state.screen == before.screen
  }

  expect @resize((80, 24)).contains(quit_question) == is_asking
}

test "at any size, only y to a question that's shown gives up a morning" (presses: Presses) {
  set_time_limit(120s)
  var game = Game.new()
  _ = game.press(each("", "l", "lgy"))
  for (window, press) in presses {
    game.check_press(window, press)
    if game.session.has_quit() { return }
  }
}

test "every screen takes q and the answers by the same rules, at every size" {
  var game = Game.new()
  _ = game.press(each("", "l") + each("", "b", "c", "?", "g", "q", "gy", "gyp"))
  if game.session.has_quit() { return }

  game.check_press(each(Window.all), each(Press.quit, :yes, :no, :escape))
}

test "a key that comes right after a resize goes to the new screen" {
  var game = Game.new()
  _ = game.press("lg")
  game.session.resize(small)
  expect game.press("y").contains("The hotel needs") and game.state.today.now == 1
}

test "the instructions, the corridors and the list each show the shift and the whole number" {
  shift = each(Shift.all)
  var game = Game.new(4294967295, shift)
  top = game.press(each("?", "", ".".repeat(119), "gy")).lines()[0]
  expect top.contains("{shift.name} morning 4294967295 ") and not top.contains("…")
}

test "s deals the same number on each shift in turn, until the clock has moved" {
  var game = Game.new(7)
  expect game.press("?s").starts_with("╭ Shoes at Every Door: rush morning 7 ")
  expect game.press("\r") == screen_after("", 7, :rush)
  expect game.press("s") == screen_after("", 7, :quiet)
    and game.press("s") == screen_after("", 7, :usual)

  screen = game.press("l")
  expect game.press("s") == screen
  expect screen.starts_with("5:00:15") and screen.contains("usual morning 7 ")
}

test "s works, and is mentioned, on the instructions and in the corridors before the clock moves" {
  var game = Game.new(7)
  (moves, has_moved) =
    each(("", false), ("jz\t1", false), ("lgyr", false), ("l", true), (".", true))
  page = each("", "?")
  expect game.press(moves + page).contains("s next shift") != has_moved

  before = game.state
  screen = game.press("s")
  expect game.state.screen == before.screen and not screen.contains("…")
  expect if has_moved { game.state == before } else { screen.contains("rush morning 7 ") }
}

test "s does nothing on any other screen, or on a small terminal" {
  var game = Game.new(7)
  (keys, size) = each(
    ("b", (80, 24)),
    ("c", (80, 24)),
    ("g", (80, 24)),
    ("gy", (80, 24)),
    ("gyp", (80, 24)),
    ("", small),
  )
  _ = game.press(keys)
  screen = game.resize(size)
  expect game.press("s") == screen and game.state.deal.shift is :usual
  expect not screen.contains("s next shift")
}

test "a shift and a number give the same morning, by s, r or n" (
  seed: u32,
  shift: Shift,
  inputs: Inputs,
) {
  set_time_limit(120s)
  played = keys_for(inputs) + "gy"
  (first_seed, first_shift, keys): (u32, Shift, Text) =
    each((seed, shift.next(), "ss"), (seed, shift, played + "r"), (seed -% 1, shift, played + "n"))
  var game = Game.new(first_seed, first_shift)
  _ = game.press(keys)
  expect game.state == App.new(seed, shift)
}

test "on the rush shift, a remark is only ever shown beside a guest with no train" (
  seed: u32,
  minutes: Minutes,
  is_tall: Bool,
  inputs: Inputs,
) {
  set_time_limit(120s)
  var game = Game.at(seed, :rush, minutes, is_tall)

  // Then every other screen but the key, which lists all the remarks and no guests.
  tour: List<Str> = ["b", end_key, "b?", "?q", "ng", "y", end_key, "p"]
  for keys in inputs.map(input => input.keys) + tour {
    screen = game.press(keys)
    writers = game.state.today.book.guests.filter(guest => not (guest.call?.has_train else false))
    for line in screen.lines() {
      if has_a_remark(line) {
        expect writers.any(
          guest => line.contains(guest.name) and line.contains(guest.clues.remark.words)
        )
      }
    }

    if game.session.has_quit() { return }
  }
}
