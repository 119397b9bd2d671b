// The questions about quitting and the gong, and the pause on a terminal that's too small.
import ../app { Screen }
import ../hotel
import ./harness { Game, screen_after, small }

const quit_question = "Quit, and give up this morning?"

test "quitting and waiting for the gong both ask first" {
  var game = Game.new()
  expect game.press(each("lq", "lg")).contains("y yes")
  expect game.press("lz{each("n", "\x1b")}") == screen_after("l") and not game.session.has_quit()
}

test "q closes a page before it asks, unless the terminal is too small to show the page" {
  var game = Game.new()
  page = game.press("l" + each("b", "c", "?"))
  _ = game.resize(small)
  _ = game.press("qn")
  expect game.resize((80, 24)) == page
  expect game.press("qn") == screen_after("l")
}

test "q does in the key what it does in the whole book" {
  var in_key = Game.new(), in_book = Game.new()
  (before, after) = each(("", "q"), ("l", "q"), ("l", "qn"), ("l", "qy"))
  screens = (in_key.press("{before}c{after}"), in_book.press("{before}b{after}"))
  expect in_key.session.has_quit() == in_book.session.has_quit()
  expect in_key.session.has_quit() or screens.0 == screens.1
}

test "a small terminal pauses the game" {
  var game = Game.new(size: each((79, 24), (80, 23)))
  expect game.press("lz").contains("Enlarge") and game.state.today.now == 0
  _ = game.press("q")
  expect game.session.has_quit()
}

test "a key that comes right after a resize goes to the new screen" {
  var game = Game.new()
  _ = game.press("lg")
  game.session.resize(small)
  expect game.press("y").contains("The hotel needs") and game.state.today.now == 1
}

test "on a small terminal, q quits at once before the first move and after the gong" {
  var game = Game.new(7)
  _ = game.press(each("", "g", "c", "gy", "lgy", "gyp"))
  _ = game.resize(small)
  _ = game.press("q")
  expect game.session.has_quit()
}

test "q asks first on a small terminal, and goes on asking when it's enlarged" {
  var game = Game.new(7)
  playing = game.press("l")
  paused = game.resize(small)
  expect game.press("q").contains(quit_question) and not game.session.has_quit()
  expect game.press(each("n", "\x1b")) == paused and game.press("l") == paused
  expect game.resize((80, 24)) == playing
  expect playing.starts_with("5:00:15") and playing.contains("(106)")

  _ = game.resize(small)
  _ = game.press("q")
  expect game.resize((80, 24)).contains(quit_question) and not game.session.has_quit()
  _ = game.press("y")
  expect game.session.has_quit()
}

test "the question about the gong can't be answered while a small terminal hides it" {
  var game = Game.new(7)
  asking = game.press("lg")
  _ = game.resize(small)
  _ = game.press(each("y", "n", "\x1b", "qn"))
  expect game.resize((80, 24)) == asking
  expect asking.starts_with("5:00:15") and not game.session.has_quit()
}

// The keys that open or answer a question, and some others that shouldn't.
table Press | key: Str {
  quit      | "q"
  yes       | "y"
  no        | "n"
  escape    | "\x1b"
  gong      | "g"
  book      | "b"
  clues     | "c"
  help      | "?"
  step      | "l"
  hand      | "z"
  chalk     | "3"
}

table Window | size: (Int, Int) {
  full       | (80, 24)
  narrow     | (79, 24)
  short      | (80, 23)
  tiny       | (32, 3)
}

type Presses = List<(Window, Press)> where it.size <= 20

fn behind_quit_question(screen: Screen) -> Screen {
  if screen is :question(:quit, back_to) { back_to } else { screen }
}

fn Game.check_press(edit self, window: Window, press: Press) {
  shown = @resize(window.size)
  before = @state
  was_asking = shown.contains(quit_question)
  is_quit_key = press is :quit and not shown.contains("until the gong?")
  is_at_stake = 0 < before.today.now < hotel.gong_time

  screen = @press(press.key)
  expect @session.has_quit()
    == if was_asking { press is :yes } else { is_quit_key and not is_at_stake }
  if @session.has_quit() { return }

  is_asking = if was_asking { press is not :no | :escape } else { is_quit_key }
  expect screen.contains(quit_question) == is_asking and (screen.contains("y yes") or not is_asking)
  if window is not :full {
    expect screen.contains("The hotel needs") != is_asking
    expect @state.today == before.today and @state.chalk_marks == before.chalk_marks
    expect behind_quit_question(@state.screen) == behind_quit_question(before.screen)
  }

  expect @resize((80, 24)).contains(quit_question) == is_asking
}

test "at any size, only y to a question that's shown gives up a morning" (presses: Presses) {
  set_time_limit(120s)
  var game = Game.new()
  _ = game.press(each("", "l", "lgy"))
  for (window, press) in presses {
    game.check_press(window, press)
    if game.session.has_quit() { return }
  }
}

test "every screen takes q and the answers by the same rules, at every size" {
  var game = Game.new()
  _ = game.press(each("", "l") + each("", "b", "c", "?", "g", "q", "gy", "gyp"))
  if game.session.has_quit() { return }

  game.check_press(each(Window.all), each(Press.quit, :yes, :no, :escape))
}
