// The screens that are only for reading.
import extra/term_ui as ui
import extra/tui { Run, Style }
import ./app { App }
import ./book { Pair }
import ./clues { Luggage, Remark, Trade }
import ./controls { hand_key, walking_keys }
import ./deal { Deal }
import ./entries
import ./hotel { clock_with_seconds, door_number, room_count }
import ./look { run }
import ./overheard
import ./report { Report }
import ./round { Visit }
import ./shoes

pub fn managers_list(state: App) {
  outcome = Report.new(state.today)
  ui.panel("The manager's list for {state.deal.name()}", height: :fill, padding: (1, 0), () => {
    ui.label(
      "{outcome.in_own_shoes} of {room_count} guests left in their own shoes. {outcome.tally()}."
    )
    ui.label("\"{outcome.verdict()}\"", style: look.brass)
    ui.label(outcome.race_line(state.today.done_at, state.deal.time_to_beat()))
    ui.scroll("list", () => {
      section("Swaps", outcome.swaps.map(listed => listed.line(state.today.book)))
      section(
        "Complaints",
        outcome.complaints.map(seen => overheard.peek_line(state.today.book, seen)),
      )
    })
  })
}

fn section(title: Str, lines: [Text]) {
  ui.label("")
  ui.label(title, style: look.strong)
  if lines.is_empty() { ui.label("None.", style: look.good) }
  for line in lines { ui.text(line) }
}

// Wide enough for the longest walk in the hotel.
const keys_width = 16

pub fn head_porters_round(dealt: Deal) {
  ui.label("The head porter's round for {dealt.name()}", style: look.brass)
  ui.label("Clock    Door {"Keys".pad_end(keys_width)}Whose pair", style: look.strong)
  ui.scroll_list("round", dealt.visits.size, line => {
    ui.styled_text(visit_line(dealt.visits[line]), wraps: false)
  })
}

fn visit_line(visit: Visit) -> List<Run> {
  steps = visit.route.map(direction => "{walking_keys(direction).1}").join("")
  [
    run("{clock_with_seconds(visit.time)}  {door_number(visit.room)}  "),
    run("{steps}{hand_key(visit.hand)}".pad_end(keys_width), look.strong),
    run("leaves {whose(visit.leaves)}, takes {whose(visit.takes)}"),
  ]
}

fn whose(pair: Pair?) -> Text {
  pair.map(held => "{door_number(held.owner)}'s") else "nothing"
}

// The early risers come first, in the order that they get up.
pub fn whole_book(state: App) {
  guest_book = state.today.book
  rooms = guest_book.calls().map(((room, _)) => room)
    + guest_book.rooms_where(guest => guest.call is none)
  ui.label(entries.heading(), style: look.brass)
  ui.scroll_list("book", rooms.size, line => {
    ui.styled_text(entries.entry_with_size(state, rooms[line]), wraps: false)
  })
}

// The width of the key's first column, and of all its columns of clues together.
const meaning_width = 21
const clues_width = 60

pub fn clue_key() {
  ui.label("The key to the clues", style: look.brass)
  ui.scroll("key", () => {
    ui.label("Luggage gives the style", style: look.strong)
    for style in shoes.Style.all {
      luggage = Luggage.all.filter(clue => clue.style == style).map(clue => "{clue.words}")
      key_rows(style.words, luggage, per_row: 4, ink: look.plain)
    }

    ui.label("")
    ui.label("A trade gives the wear", style: look.strong)
    for wear in shoes.Wear.all {
      trades = Trade.all.filter(clue => clue.wear == wear).map(clue => "{clue.words}")
      key_rows(wear.words, trades, per_row: 4, ink: Style { color: look.wear_color })
    }

    ui.label("")
    ui.label("A remark gives the mud", style: look.strong)
    for mud in shoes.Mud.all {
      remarks = Remark.all.filter(clue => clue.mud == mud).map(clue => "{clue.words}")
      key_rows(mud.words, remarks, per_row: 2, ink: Style { color: look.mud_color })
    }
  })
}

// Some clues have commas in them, so they're set in columns.
fn key_rows(meaning: Str, clues: [Text], per_row: Size, ink: Style) {
  require per_row > 0

  for at, row in clues.chunks(per_row) {
    start = if at == 0 { meaning } else { "" }
    columns = row.map(clue => clue.pad_end(clues_width / per_row)).join("")
    ui.label("{start.pad_end(meaning_width)}{columns.trim_end()}", style: ink)
  }
}

pub fn instructions(state: App) {
  title = "Shoes at Every Door: {state.deal.name()}"
  ui.panel(title, height: :fill, gap: 1, padding: (1, 0), () => {
    ui.text(
      "Five in the morning. You have polished forty pairs of shoes, and put every one back at the wrong door. The clock moves only when you do.",
      style: look.brass,
    )
    ui.column(() => {
      ui.label("Five guests take each size, and only one of them fits all three clues:")
      ui.label("  Luggage gives the style.  Castanets go with dancing shoes.")
      ui.label("  A trade gives the wear.   A vicar kneels, and an organist pedals.", style: Style {
        color: look.wear_color,
      })

      ui.label(
        "  A remark gives the mud.   Admire a pig, and you tread in farm muck.",
        style: Style { color: look.mud_color },
      )
      if state.deal.shift is :rush {
        ui.label("Guests with a train leave no remark, so rule out the other guests first.")
      }
    })

    ui.text(
      "Early risers (z on the door, ! when it's soon) peek out every ten minutes. An empty mat makes them ring the desk. Once dressed (* by their time), they wear away any pair of their size and style, and complain of any other. A - on the door means that they have left."
    )
    ui.column(() => {
      key_note("←→↑↓", "walk, or hjkl. The stairs are ╞═╡")
      key_note("z x", "trade what's in your left or right hand for what's on the mat")
      key_note("tab", "look at another pair within reach")
      key_note("1-5", "chalk that guest's room on the pair, which lights up their door")
      key_note("c", "read the key to the clues, which says what each one stands for")
    })

    shape_legend()
  })
}

fn key_note(keys: Str, meaning: Str) {
  ui.styled_text([run(keys.pad_end(6), look.strong), run(meaning)])
}

fn shape_legend() {
  var runs = List<Run>()
  for style in shoes.Style.all {
    runs.push(run(look.shape(style), look.on_mat(style)))
    runs.push(run(" {style.name}  "))
  }

  runs.push(run("✓ your guess", look.good))
  ui.styled_text(runs)
}
