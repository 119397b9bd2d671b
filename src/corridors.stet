// The main screen: the hotel, the pairs within reach, the guest book, and what the guests have been
// up to.
import extra/term_ui as ui
import extra/tui { Run }
import ./app { App }
import ./book { guests_per_page }
import ./cutaway
import ./entries
import ./hotel { clock_face, clock_with_seconds, door_number, gong_time }
import ./look { run, screen_columns }
import ./morning { Morning }
import ./overheard
import ./peek { Peek }
import ./whereabouts { Place }

const rows_for_tall_hotel = 30

pub fn show(state: App, rows: Size) {
  is_tall = rows >= rows_for_tall_hotel
  header(state)
  ui.canvas(
    height: :fixed(cutaway.height(is_tall)),
    (edit frame) => cutaway.draw(edit frame, state, is_tall),
  )
  call_list(state)
  within_reach(state)
  open_page(state)
  news(state.today)
}

fn heading(title: Str) {
  lead = "── "
  rule = "─".repeat(screen_columns - "{lead}{title} ".char_count())
  ui.styled_text(
    [run(lead, look.faint), run(title, look.strong), run(" {rule}", look.faint)],
    wraps: false,
  )
}

// Swaps aren't counted here, since nobody knows of them until the morning ends.
fn header(state: App) {
  today = state.today
  complaints = today.peeks.count(seen => seen.is_complaint())
  ui.row(gap: 2, () => {
    ui.label(clock_with_seconds(today.now), style: look.brass)
    ui.label("gong at {clock_face(gong_time)}", style: look.faint)
    ui.label(state.deal.name())
    ui.spacer()
    ui.label("{state.mats_to_do().with_noun("mat", "mats")} to do")
    ui.label(
      complaints.with_noun("complaint", "complaints"),
      style: if complaints > 0 { look.bad } else { look.good },
    )
  })
}

fn call_list(state: App) {
  if state.mats_to_do() == 0 {
    return ui.label("Every mat is ticked. Press g to wait for the gong.", style: look.brass)
  }

  calls = entries.next_calls(state, 2)
  var runs: List<Run> = [run("Up next: ", look.strong)]
  for call in calls { runs.extend(call) }
  if calls.is_empty() { runs.push(run("everyone else, at the gong.")) }
  ui.styled_text(runs, wraps: false)
}

fn within_reach(state: App) {
  if state.today.porter.room() is some(room) {
    heading("At the door of {state.today.book.guest_label(room)}")
    place_line(state, "On the mat", :mat(room))
  } else {
    heading("On the stairs")
    ui.label("")
  }

  place_line(state, "Left hand", :hand(:left))
  place_line(state, "Right hand", :hand(:right))
}

fn place_line(state: App, title: Str, place: Place) {
  found = state.today.pairs.pair_at(place)
  is_examined = found is not none and found == state.examined
  var runs: List<Run> = [
    run(if is_examined { "▶ " } else { "  " }, look.brass),
    run(title.pad_end(11)),
  ]
  if found is some(pair) {
    runs.extend(look.description(state.today.book.shoes(pair)))
    if state.chalk_marks.get(pair) is some(room) {
      runs.push(run("→{door_number(room)}", look.chalk))
    }
  } else {
    runs.push(run("nothing", look.faint))
  }

  ui.styled_text(runs, wraps: false)
}

fn open_page(state: App) {
  size = state.open_page() else {
    heading("Guest book")
    return ui.column(height: :fixed(guests_per_page), () => {
      ui.label("It opens at the size of whichever pair you look at.", style: look.faint)
    })
  }

  heading("Guest book: everyone with size {size} shoe trees")
  for line, room in state.today.book.page(size) {
    is_chalked = state.examined is some(pair) and state.chalk_marks.get(pair) == room
    key: List<Run> = [
      run("{line + 1}", if is_chalked { look.chalk } else { look.brass }),
      run("  "),
    ]
    ui.styled_text(key + entries.entry(state, room), wraps: false)
  }
}

fn news(today: Morning) {
  heading("Overheard")
  ui.with_size((_, rows) => {
    if today.peeks.is_empty() { ui.label("Snoring, on four floors.", style: look.faint) }

    (in_full, in_brief) = overheard.fit(today.peeks, rows)
    for seen in in_full { news_line(overheard.peek_line(today.book, seen), [seen]) }
    if not in_brief.is_empty() { news_line(overheard.brief_line(in_brief), in_brief) }
  })
}

fn news_line(line: Str, peeks: [Peek]) {
  ui.label(line, style: if peeks.any(seen => seen.is_complaint()) { look.bad } else { look.plain })
}
