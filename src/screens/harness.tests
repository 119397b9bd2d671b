// Plays the game with no terminal, for the tests of its screens. This folder has a file for each
// screen, and view.tests has what holds across them all.
import extra/term_ui as ui
import extra/tui
import ../app { App }
import ../errands
import ../hotel { Room }
import ../samples { Minutes }
import ../shifts { Shift }
import ../view

pub const end_key = "\x1b[F"
const down_key = "\x1b[B"

// A terminal that's too small to play on.
pub const small = (70, 20)

pub data Game { state: App, session: ui.Session }

// It starts in the corridors, as if the instructions had just been closed.
pub fn Game.new(seed: u32 = 1, shift: Shift = :usual, size: (Int, Int) = (80, 24)) -> Game {
  Game { state: App.new(seed, shift), session: ui.Session.new(size) }
}

// A game that's this far into the morning, so that a few inputs can reach any time of it.
pub fn Game.at(seed: u32, shift: Shift, minutes: Minutes, is_tall: Bool) -> Game {
  var game = Game.new(seed, shift, size: (80, if is_tall { 30 } else { 24 }))
  for _ in 0..minutes { game.state.wait_a_minute() }
  game
}

pub fn Game.frame_after(edit self, keys: Str) -> tui.Frame {
  @session.send_keys(keys, uses_alt: false)
  @session.render((edit provider) => with ui.View = edit provider { view.show(edit @state) })
}

// Returns the text on the screen after these keys are typed.
pub fn Game.press(edit self, keys: Str) -> Text { @frame_after(keys).text() }

pub fn Game.go(edit self, room: Room) -> Text { @press(errands.keys_to(@state.today, room)) }

pub fn Game.resize(edit self, size: (Int, Int)) -> Text {
  @session.resize(size)
  @press("")
}

pub fn screen_after(keys: Str, seed: u32 = 1, shift: Shift = :usual) -> Text {
  var game = Game.new(seed, shift)
  game.press(keys)
}

// Opens a page with its key, scrolls through it a row at a time, and closes it. Returns every row
// below its heading.
pub fn Game.read_page(edit self, key: Str, heading_rows: Size = 1) -> List<Text> {
  var rows = scrolling_rows(@press(key), heading_rows)
  loop {
    shown = scrolling_rows(@press(down_key), heading_rows)
    if shown == rows.last_items(shown.size) { break }
    rows.push(shown[shown.size - 1])
  }

  _ = @press(key)
  rows
}

// The rows between a page's heading and its line of keys, without the scroll bar's column.
fn scrolling_rows(screen: Str, heading_rows: Size) -> List<Text> {
  screen.lines()[heading_rows..23].map(line => {
    "{line.char_list().first_items(79).map(char => "{char}").join("").trim_end()}"
  })
}

// Random play. Each of these starts and ends in the corridors, unless the gong goes.
pub table Input | keys: Str {
  left          | "h"
  right         | "l"
  up            | "k"
  down          | "j"
  left_hand     | "z"
  right_hand    | "x"
  minute        | "."
  look          | "\t"
  chalk         | "3"
  read_book     | "bl.zb"
  read_key      | "cl.zc"
  read_help     | "?l.z?"
  almost_wait   | "gl.zn"
}

pub type Inputs = List<Input> where it.size <= 60

pub fn keys_for(inputs: [Input]) -> Text { inputs.map(input => "{input.keys}").join("") }
