// Which screen is shown, and what each key does.
import extra/term_ui as ui
import extra/tui { Key, Run }
import ./app { App }
import ./book { guests_per_page }
import ./controls { hand_key, walking_keys }
import ./corridors
import ./hotel { Direction }
import ./look { run }
import ./pages
import ./whereabouts { Hand }

const screen_columns = 80
const min_rows = 24

// This runs several times for each key, so it changes the state only inside a handler.
pub fn show(edit state: App) {
  ui.with_size((columns, rows) => {
    if columns < screen_columns or rows < min_rows { return too_small(edit state) }

    ui.row(() => {
      ui.spacer()
      ui.column(
        width: :fixed(screen_columns),
        height: :fill,
        () => current_screen(edit state, rows),
      )
      ui.spacer()
    })
  })
}

// A clue that's cut short could make two guests look alike, so the game waits for more room.
fn too_small(edit state: App) {
  // A dialog might not fit.
  if state.is_asking_to_quit {
    ui.text("{wording(:quit)}\n{answers}")
    return answer_keys(edit state, :quit)
  }

  ui.text(
    "The hotel needs {screen_columns} columns and {min_rows} rows. Enlarge the terminal, or press q to quit."
  )
  if ui.is_pressed(:char('q')) { quit_or_ask(edit state) }
}

fn current_screen(edit state: App, rows: Size) {
  if state.today.is_over() { return ending(edit state) }
  if state.is_asking_to_quit { return ask(edit state, rows, :quit) }

  match state.screen {
    :corridors => play(edit state, rows)
    :instructions => {
      pages.instructions(state)
      offer = if state.can_change_shift() { "s next shift  " } else { "" }
      key_line("enter to the corridors  {offer}q quit")
      shift_key(edit state)
      page_keys(edit state, opened_by: '?')
    }
    :whole_book => {
      pages.whole_book(state)
      key_line("↑↓ scroll  b close the book  q quit")
      page_keys(edit state, opened_by: 'b')
    }
    :clue_key => {
      pages.clue_key()
      key_line("↑↓ scroll  c close the key  q quit")
      page_keys(edit state, opened_by: 'c')
    }
    :asking_about_gong => ask(edit state, rows, :wait_for_gong)
  }
}

fn key_line(keys: Str) { ui.label(keys, style: look.faint) }

fn is_page_closed(opened_by: Char) -> Bool {
  [Key.enter, :escape, :char(' '), :char(opened_by)].any(key => ui.is_pressed(key))
}

fn page_keys(edit state: App, opened_by: Char) {
  if is_page_closed(opened_by) { state.screen = :corridors }
  if ui.is_pressed(:char('q')) {
    state.screen = :corridors
    quit_or_ask(edit state)
  }
}

fn shift_key(edit state: App) {
  if state.can_change_shift() and ui.is_pressed(:char('s')) {
    screen = state.screen
    state = App.new(state.deal.seed, state.deal.shift.next())
    state.screen = screen
  }
}

// There's nothing to lose before the first move or after the gong, so it only asks in between.
fn quit_or_ask(edit state: App) {
  if state.today.now == 0 or state.today.is_over() {
    ui.quit()
  } else {
    state.is_asking_to_quit = true
  }
}

fn ending(edit state: App) {
  if state.is_reading_round {
    pages.head_porters_round(state.deal)
    key_line("↑↓ scroll  p back to the list  q quit")
    if is_page_closed(opened_by: 'p') { state.is_reading_round = false }
    if ui.is_pressed(:char('q')) { quit_or_ask(edit state) }
    return
  }

  pages.managers_list(state)
  key_line("↑↓ scroll  p head porter's round  r replay this morning  n next morning  q quit")
  if ui.is_pressed(:char('p')) { state.is_reading_round = true }
  if ui.is_pressed(:char('r')) { state = App.new(state.deal.seed, state.deal.shift) }
  if ui.is_pressed(:char('n')) { state = App.new(state.deal.seed +% 1, state.deal.shift) }
  if ui.is_pressed(:char('q')) { quit_or_ask(edit state) }
}

type Question = wait_for_gong | quit

table wording(question: Question) -> Str {
  :wait_for_gong => "Put your feet up until the gong?"
  :quit          => "Quit, and give up this morning?"
}

const answers = "y yes   n no"

fn ask(edit state: App, rows: Size, question: Question) {
  corridors.show(state, rows)
  ui.dialog("question", wording(question), () => {
    ui.label(answers, align: :center)
    answer_keys(edit state, question)
  })
}

fn answer_keys(edit state: App, question: Question) {
  if ui.is_pressed(:char('n')) or ui.is_pressed(:escape) {
    match question {
      :wait_for_gong => state.screen = :corridors
      :quit => state.is_asking_to_quit = false
    }
  }

  if ui.is_pressed(:char('y')) {
    match question {
      :wait_for_gong => state.wait_for_gong()
      :quit => ui.quit()
    }
  }
}

const corridor_keys: List<(Text, Text)> = [
  ("←→↑↓", "go"),
  ("z x", "hands"),
  ("tab", "look"),
  ("1-5", "chalk"),
  ("b", "book"),
  ("c", "clues"),
  (".", "wait"),
  ("g", "gong"),
  ("?", "help"),
  ("q", "quit"),
]

// There's room for only one space between these, so the keys are set apart by their style.
fn corridor_key_line() {
  var runs = List<Run>()
  for (keys, meaning) in corridor_keys {
    runs.push(run(keys, look.strong))
    runs.push(run(" {meaning} ", look.faint))
  }

  ui.styled_text(runs, wraps: false)
}

fn play(edit state: App, rows: Size) {
  corridors.show(state, rows)
  corridor_key_line()

  for direction in Direction.all {
    (arrow, letter) = walking_keys(direction)
    if ui.is_pressed(arrow) or ui.is_pressed(:char(letter)) { state.walk(direction) }
  }

  for hand in Hand.all {
    if ui.is_pressed(:char(hand_key(hand))) { state.use_hand(hand) }
  }

  if ui.is_pressed(:tab) { state.examine_next() }
  for line in 0..guests_per_page {
    if ui.is_pressed(:char(Char('1' + u8(line)))) { state.chalk(line) }
  }

  if ui.is_pressed(:char('.')) { state.wait_a_minute() }
  if ui.is_pressed(:char('g')) { state.screen = :asking_about_gong }
  if ui.is_pressed(:char('b')) { state.screen = :whole_book }
  if ui.is_pressed(:char('c')) { state.screen = :clue_key }
  if ui.is_pressed(:char('?')) { state.screen = :instructions }
  shift_key(edit state)
  if ui.is_pressed(:char('q')) { quit_or_ask(edit state) }
}
