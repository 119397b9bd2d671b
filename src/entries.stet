// The guest book as it's written.
import extra/tui { Run, Style }
import ./app { App }
import ./hotel { Room, clock_face, door_number, gong_time }
import ./look { run }
import ./morning { Morning }
import ./peek

// The time of a guest's next peek, starred if they'll be dressed for it.
fn rising(today: Morning, room: Room) -> Text {
  next = today.next_peek(room) else return "gone"
  if next == gong_time { return "" }
  star = if peek.is_dressed(today.book.guests[room], next) { "*" } else { "" }
  "{clock_face(next)}{star}"
}

// One guest's line, with its clues in the same order as a pair's description.
pub fn entry(state: App, room: Room) -> List<Run> {
  guest = state.today.book.guests[room]
  ink = if state.today.next_peek(room) is none { look.faint } else { look.plain }
  [
    run("{door_number(room)}", ink),
    run(if state.is_ticked(room) { "✓ " } else { "  " }, look.good),
    run(guest.name.pad_end(14), ink),
    run(rising(state.today, room).pad_end(6), Style { ..ink, color: :yellow }),
    run(guest.clues.luggage.words.pad_end(15), ink),
    run(guest.clues.trade.words.pad_end(12), Style { ..ink, color: look.wear_color }),
    if guest.has_remark {
      run(guest.clues.remark.words, Style { ..ink, color: look.mud_color, italic: true })
    } else {
      run("(no time to write)", look.faint)
    },
  ]
}

// The early risers who will look out next, leaving out those whose mats are ticked.
pub fn next_calls(state: App, count: Size) -> List<List<Run>> {
  today = state.today
  due = today.book.calls()
    .filter_map(((room, _)) => today.next_peek(room).map(time => (time, room)))
  waiting = due.filter(((time, room)) => time < gong_time and not state.is_ticked(room)).sorted()
  waiting.first_items(count).map(((_, room)) => call_note(today, room))
}

fn call_note(today: Morning, room: Room) -> List<Run> {
  clues = today.book.guests[room].clues
  [
    run(rising(today, room), look.brass),
    run(" {door_number(room)}, size {clues.size}, {clues.luggage.words}  "),
  ]
}
