// A Session runs the view with no terminal.

type Game { state: App, session: ui.Session }

fn Game.new(seed: u32 = 1, size: (Int, Int) = (80, 24)) -> Game {
  Game { state: App.new(seed), session: ui.Session.new(size) }
}

// Returns the text on the screen after these keys are typed.
fn Game.press(edit self, keys: Str) -> Text {
  @session.send_keys(keys, uses_alt: false)
  @session.render((edit provider) => with ui.View = edit provider { show(edit @state) }).text()
}

fn screen_after(keys: Str) -> Text {
  var game = Game.new()
  game.press(keys)
}

test "arrows and letters walk alike, and the clock follows" {
  screen = screen_after("kkjllh")
  expect screen == screen_after("\x1b[A\x1b[A\x1b[B\x1b[C\x1b[C\x1b[D")
  expect screen.contains("5:02:00") and screen.contains("@ 206")
}

test "z and x each pick a pair up, and leave an empty mat" {
  expect screen_after("l").count("nothing") == 2
  screen = screen_after("lzlx")
  expect screen.count("░░░░░") == 2 and screen.contains("On the mat   nothing")
  expect screen.count("nothing") == 1
}

test "a small terminal pauses the game" {
  var game = Game.new(size: each((79, 24), (80, 23)))
  expect game.press("lz").contains("Enlarge") and game.state.today.now == 0
  _ = game.press("q")
  expect game.session.has_quit()
}
