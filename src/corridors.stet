// The main screen: the hotel, the pairs within reach, and what the guests have been up to.
import extra/term_ui as ui
import extra/tui { Run }
import ./app { App }
import ./cutaway
import ./hotel { clock_face, gong_time, ticks_per_minute }
import ./look { run }
import ./morning { Morning }
import ./report { Report }
import ./whereabouts { Place }

const rows_for_tall_hotel = 30

pub fn show(state: App, rows: Size) {
  is_tall = rows >= rows_for_tall_hotel
  header(state.today)
  ui.canvas(
    height: :fixed(cutaway.height(is_tall)),
    (edit frame) => cutaway.draw(edit frame, state, is_tall),
  )
  within_reach(state)
  news(state.today)
}

fn heading(title: Str) {
  rule = "─".repeat(76 - title.char_count())
  ui.styled_text(
    [run("── ", look.faint), run(title, look.strong), run(" {rule}", look.faint)],
    wraps: false,
  )
}

fn header(today: Morning) {
  seconds = today.now % ticks_per_minute * 60 / ticks_per_minute
  ui.row(gap: 2, () => {
    ui.label("{clock_face(today.now)}:{seconds.zero_pad(2)}", style: look.brass)
    ui.label("breakfast gong at {clock_face(gong_time)}", style: look.faint)
    ui.spacer()
    ui.label(Report.new(today).tally())
  })
}

fn within_reach(state: App) {
  if state.today.porter.room() is some(room) {
    heading("At the door of {report.guest_label(state.today.book, room)}")
    place_line(state, "On the mat", :mat(room))
  } else {
    heading("On the stairs")
    ui.label("")
  }

  place_line(state, "Left hand  z", :hand(:left))
  place_line(state, "Right hand x", :hand(:right))
}

fn place_line(state: App, title: Str, place: Place) {
  var runs: List<Run> = [run("  {title.pad_end(13)}")]
  if state.today.pairs.pair_at(place) is some(pair) {
    shoes = state.today.book.shoes(pair)
    runs.push(run(look.shape(shoes.style), look.on_mat(shoes.style)))
    runs.push(run(" {shoes.description()}"))
  } else {
    runs.push(run("nothing", look.faint))
  }

  ui.styled_text(runs, wraps: false)
}

fn news(today: Morning) {
  heading("Overheard")
  ui.with_size((_, rows) => {
    if today.peeks.is_empty() { ui.label("Snoring, on four floors.", style: look.faint) }
    for seen in today.peeks.last_items(rows) {
      ui.label(
        report.peek_line(today.book, seen),
        style: if seen.is_complaint() { look.bad } else { look.plain },
      )
    }
  })
}
