// Which screen is shown, and what each key does.
import extra/term_ui as ui
import extra/tui { Key, Run }
import ./app { App, Page, Question, Screen }
import ./book { guests_per_page }
import ./controls { hand_key, walking_keys }
import ./corridors
import ./hotel { Direction }
import ./look { run, screen_columns }
import ./pages
import ./whereabouts { Hand }

const min_rows = 24

// This runs several times for each key, so it changes the state only inside a handler.
pub fn show(edit state: App) {
  ui.with_size((columns, rows) => {
    is_paused = columns < screen_columns or rows < min_rows
    if is_paused {
      too_small(edit state)
    } else {
      ui.row(() => {
        ui.spacer()
        ui.column(
          width: :fixed(screen_columns),
          height: :fill,
          () => current_screen(edit state, rows),
        )
        ui.spacer()
      })
    }

    quit_key(edit state, is_paused)
  })
}

// A clue that's cut short could make two guests look alike, so the game waits for more room.
fn too_small(edit state: App) {
  // A dialog might not fit.
  if state.screen is :question(:quit, back_to) {
    ui.text("{wording(:quit)}\n{answers}")
    return answer_keys(edit state, :quit, back_to)
  }

  ui.text(
    "The hotel needs {screen_columns} columns and {min_rows} rows. Enlarge the terminal, or press q to quit."
  )
}

fn current_screen(edit state: App, rows: Size) {
  match state.screen {
    :main => if state.today.is_over() { ending(edit state) } else { play(edit state, rows) }
    :page(page) => read_page(edit state, page)
    :question(question, back_to) => ask(edit state, rows, question, back_to)
  }
}

// This works on any screen but a question that's shown. The one about the gong is only shown in a
// dialog, which lets no key through to here.
fn quit_key(edit state: App, is_paused: Bool) {
  if state.screen is :question(:quit, _) or not ui.is_pressed(:char('q')) { return }

  // There's nothing to lose before the first move or after the gong.
  if state.today.now == 0 or state.today.is_over() { return ui.quit() }

  // A page that's shown is closed, but whatever a small terminal hides is left as it was.
  state.screen = :question(:quit, if is_paused { state.screen } else { :main })
}

fn shift_key(edit state: App) {
  if state.can_change_shift() and ui.is_pressed(:char('s')) {
    screen = state.screen
    state = App.new(state.deal.seed, state.deal.shift.next())
    state.screen = screen
  }
}

fn key_line(keys: Str) { ui.label(keys, style: look.faint) }

const corridor_keys: List<(Text, Text)> = [
  ("←→↑↓", "go"),
  ("z x", "hands"),
  ("tab", "look"),
  ("1-5", "chalk"),
  ("b", "book"),
  ("c", "clues"),
  (".", "wait"),
  ("g", "gong"),
  ("?", "help"),
  ("q", "quit"),
]

fn corridor_key_lines(state: App) {
  // The main line is full, so this takes a row from "Overheard", which has no use for it yet.
  if state.can_change_shift() {
    ui.styled_text([run("s", look.strong), run(" next shift, until the clock moves", look.faint)])
  }

  // There's room for only one space between these, so the keys are set apart by their style.
  var runs = List<Run>()
  for (keys, meaning) in corridor_keys {
    runs.push(run(keys, look.strong))
    runs.push(run(" {meaning} ", look.faint))
  }

  ui.styled_text(runs, wraps: false)
}

fn play(edit state: App, rows: Size) {
  corridors.show(state, rows)
  corridor_key_lines(state)

  for direction in Direction.all {
    (arrow, letter) = walking_keys(direction)
    if ui.is_pressed(arrow) or ui.is_pressed(:char(letter)) { state.walk(direction) }
  }

  for hand in Hand.all {
    if ui.is_pressed(:char(hand_key(hand))) { state.use_hand(hand) }
  }

  if ui.is_pressed(:tab) { state.examine_next() }
  for line in 0..guests_per_page {
    if ui.is_pressed(:char(Char('1' + u8(line)))) { state.chalk(line) }
  }

  if ui.is_pressed(:char('.')) { state.wait_a_minute() }
  if ui.is_pressed(:char('g')) { state.screen = :question(:wait_for_gong, :main) }
  for page in [Page.whole_book, :clue_key, :instructions] { opening_key(edit state, page) }
  shift_key(edit state)
}

fn ending(edit state: App) {
  pages.managers_list(state)
  key_line("↑↓ scroll  p head porter's round  r replay this morning  n next morning  q quit")
  opening_key(edit state, :head_porters_round)
  if ui.is_pressed(:char('r')) { state = App.new(state.deal.seed, state.deal.shift) }
  if ui.is_pressed(:char('n')) { state = App.new(state.deal.seed +% 1, state.deal.shift) }
}

// The key that opens a page, and closes it again.
table page_key(page: Page) -> Key {
  :instructions       => :char('?')
  :whole_book         => :char('b')
  :clue_key           => :char('c')
  :head_porters_round => :char('p')
}

fn opening_key(edit state: App, page: Page) {
  if ui.is_pressed(page_key(page)) { state.screen = :page(page) }
}

fn read_page(edit state: App, page: Page) {
  match page {
    :instructions => {
      pages.instructions(state)
      offer = if state.can_change_shift() { "s next shift  " } else { "" }
      key_line("enter to the corridors  {offer}q quit")
      shift_key(edit state)
    }
    :whole_book => {
      pages.whole_book(state)
      key_line("↑↓ scroll  b close the book  q quit")
    }
    :clue_key => {
      pages.clue_key()
      key_line("↑↓ scroll  c close the key  q quit")
    }
    :head_porters_round => {
      pages.head_porters_round(state.deal)
      key_line("↑↓ scroll  p back to the list  q quit")
    }
  }

  closing_keys = [page_key(page), :enter, :escape, :char(' ')]
  if closing_keys.any(key => ui.is_pressed(key)) { state.screen = :main }
}

table wording(question: Question) -> Str {
  :wait_for_gong => "Put your feet up until the gong?"
  :quit          => "Quit, and give up this morning?"
}

const answers = "y yes   n no"

fn ask(edit state: App, rows: Size, question: Question, back_to: Screen) {
  corridors.show(state, rows)
  ui.dialog("question", wording(question), () => {
    ui.label(answers, align: :center)
    answer_keys(edit state, question, back_to)
  })
}

fn answer_keys(edit state: App, question: Question, back_to: Screen) {
  if ui.is_pressed(:char('n')) or ui.is_pressed(:escape) { state.screen = back_to }
  if ui.is_pressed(:char('y')) {
    match question {
      :wait_for_gong => {
        state.wait_for_gong()
        state.screen = :main
      }
      :quit => ui.quit()
    }
  }
}
