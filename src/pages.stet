// The screens that are only for reading.
import extra/term_ui as ui
import ./app { App }
import ./hotel { room_count }
import ./look
import ./report { Report }

pub fn managers_list(state: App) {
  outcome = Report.new(state.today)
  ui.panel("The manager's list for morning {state.seed}", height: :fill, padding: (1, 0), () => {
    ui.label(
      "{outcome.in_own_shoes} of {room_count} guests left in their own shoes. {outcome.tally()}."
    )
    ui.label("\"{outcome.verdict()}\"", style: look.brass)
    ui.scroll("list", () => {
      section("Swaps", outcome.swaps.map(listed => listed.line(state.today.book)))
      section(
        "Complaints",
        outcome.complaints.map(seen => report.peek_line(state.today.book, seen)),
      )
    })
  })
}

fn section(title: Str, lines: [Text]) {
  ui.label("")
  ui.label(title, style: look.strong)
  if lines.is_empty() { ui.label("None.", style: look.good) }
  for line in lines { ui.text(line) }
}
