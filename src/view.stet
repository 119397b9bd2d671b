// Which screen is shown, and what each key does.
import extra/term_ui as ui
import extra/tui { Key }
import ./app { App }
import ./book { guests_per_page }
import ./corridors
import ./hotel { Direction }
import ./look

const screen_columns = 80
const min_rows = 24

table walking_keys(direction: Direction) -> (Key, Char) {
  :left  => (:left, 'h')
  :right => (:right, 'l')
  :up    => (:up, 'k')
  :down  => (:down, 'j')
}

// This runs several times for each key, so it changes the state only inside a handler.
pub fn show(edit state: App) {
  ui.with_size((columns, rows) => {
    if columns < screen_columns or rows < min_rows { return too_small() }

    ui.row(() => {
      ui.spacer()
      ui.column(width: :fixed(screen_columns), height: :fill, () => play(edit state, rows))
      ui.spacer()
    })
  })
}

// A clue that's cut short could make two guests look alike, so the game waits for more room.
fn too_small() {
  ui.text(
    "The hotel needs {screen_columns} columns and {min_rows} rows. Enlarge the terminal, or press q to quit."
  )
  if ui.is_pressed(:char('q')) { ui.quit() }
}

fn play(edit state: App, rows: Size) {
  corridors.show(state, rows)
  ui.label("←→↑↓ walk  z x hands  tab look  1-5 chalk  q quit", style: look.faint)

  for direction in Direction.all {
    (arrow, letter) = walking_keys(direction)
    if ui.is_pressed(arrow) or ui.is_pressed(:char(letter)) { state.walk(direction) }
  }

  if ui.is_pressed(:char('z')) { state.use_hand(:left) }
  if ui.is_pressed(:char('x')) { state.use_hand(:right) }
  if ui.is_pressed(:tab) { state.examine_next() }
  for line in 0..guests_per_page {
    if ui.is_pressed(:char(Char('1' + u8(line)))) { state.chalk(line) }
  }

  if ui.is_pressed(:char('q')) { ui.quit() }
}
