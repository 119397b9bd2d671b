// The guest book as it's written.
import extra/tui { Run, Style }
import ./app { App }
import ./hotel { Room, clock_face, door_number, gong_time }
import ./look { run }
import ./morning { Morning }
import ./peek

// The columns before the remarks, which take the rest of the line.
table Column | title: Str | width: Size {
  shoe_size  | "Sz"       | 3
  room       | "Room"     | 5
  guest      | "Guest"    | 14
  rising     | "Up"       | 6
  luggage    | "Luggage"  | 15
  trade      | "Trade"    | 12
}

fn Column.pad(self, text: Str) -> Text { text.pad_end(@width) }

pub fn heading() -> Text {
  Column.all.map(column => column.pad(column.title)).join("") + "Remarks"
}

// The time of a guest's next peek, starred if they'll be dressed for it.
fn rising(today: Morning, room: Room) -> Text {
  next = today.next_peek(room) else return "gone"
  if next == gong_time { return "" }
  star = if peek.is_dressed(today.book.guests[room], next) { "*" } else { "" }
  "{clock_face(next)}{star}"
}

// One guest's line, with its clues in the same order as a pair's description.
pub fn entry(state: App, room: Room) -> List<Run> {
  guest = state.today.book.guests[room]
  ink = if state.today.next_peek(room) is none { look.faint } else { look.plain }
  number = "{door_number(room)}"
  tick = if state.is_ticked(room) { "✓" } else { "" }
  [
    run(number, ink),
    run(tick.pad_end(Column.room.width - number.size), look.good),
    run(Column.guest.pad(guest.name), ink),
    run(Column.rising.pad(rising(state.today, room)), Style { ..ink, color: :yellow }),
    run(Column.luggage.pad(guest.clues.luggage.words), ink),
    run(Column.trade.pad(guest.clues.trade.words), Style { ..ink, color: look.wear_color }),
    if guest.has_remark {
      run(guest.clues.remark.words, Style { ..ink, color: look.mud_color, italic: true })
    } else {
      run("(no time to write)", look.faint)
    },
  ]
}

// The line as it is under the heading, where guests of all sizes are together.
pub fn entry_with_size(state: App, room: Room) -> List<Run> {
  size = "{state.today.book.guests[room].clues.size} ".pad_start(Column.shoe_size.width)
  [run(size, look.strong)] + entry(state, room)
}

// The early risers who will look out next, leaving out those whose mats are ticked.
pub fn next_calls(state: App, count: Size) -> List<List<Run>> {
  today = state.today
  due = today.book.calls()
    .filter_map(((room, _)) => today.next_peek(room).map(time => (time, room)))
  waiting = due.filter(((time, room)) => time < gong_time and not state.is_ticked(room)).sorted()
  waiting.first_items(count).map(((_, room)) => call_note(today, room))
}

fn call_note(today: Morning, room: Room) -> List<Run> {
  clues = today.book.guests[room].clues
  [
    run(rising(today, room), look.brass),
    run(" {door_number(room)}, size {clues.size}, {clues.luggage.words}  "),
  ]
}
