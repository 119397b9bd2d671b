// The picture of the hotel, at the top of the corridors.
import colors { ColorSupport }
import extra/tui
import ../hotel { Room, door_number, room_count }
import ../look
import ../morning { Morning }
import ../samples { Minutes, room_at }
import ../shifts { Shift }
import ./guest_model { has_left, next_early_peek }
import ./harness { Game, Inputs, keys_for, screen_after }
import ./reading { has_roof }

// A room's five columns in the hotel, this many rows above its mat.
fn drawn(screen: Str, room: Room, above_mat: Int) -> Text {
  (ground_row, storey) = if has_roof(screen) { (13, 3) } else { (8, 2) }
  line = screen.lines()[ground_row - storey * (room / 10) - above_mat]
  left = 4 + 7 * (room % 10) + 3 * (room % 10 / 5)
  line.char_list()[left..left + 5].map(char => "{char}").join("")
}

fn drawn_mat(screen: Str, room: Room) -> Text { drawn(screen, room, 0) }

// Any arrow, the door's number and its mark.
fn drawn_door(screen: Str, room: Room) -> Text {
  drawn(screen, room, if has_roof(screen) { 2 } else { 1 })
}

test "every mat shows the size and style of the pair that's on it" (
  seed: u32,
  shift: Shift,
  is_tall: Bool,
  inputs: Inputs,
) {
  set_time_limit(120s)
  var game = Game.at(seed, shift, 0, is_tall)
  screen = game.press(keys_for(inputs))
  today = game.state.today
  for room in 0..room_count {
    expected: Text = if today.pairs.pair_at(:mat(room)) is some(pair) {
      seen = today.book.shoes(pair)
      "{look.shape(seen.style)} {seen.size}".trim()
    } else {
      "░░░░░"
    }

    expect drawn_mat(screen, room).replace("✓", " ").trim() == expected
  }
}

fn expected_mark(today: Morning, room: Room) -> Str {
  if has_left(today, room) { return "-" }
  if today.peeks.any(seen => seen.room == room and seen.time > today.now - 4) { return "☺" }
  next = next_early_peek(today, room) else return " "
  if next <= today.now + 40 { "!" } else { "z" }
}

test "without color, every door says what its guest is doing, and whether chalk points to it" (
  seed: u32,
  shift: Shift,
  minutes: Minutes,
  is_tall: Bool,
  inputs: Inputs,
) {
  set_time_limit(120s)
  var game = Game.at(seed, shift, minutes, is_tall)
  for input in inputs {
    screen = game.press(input.keys)
    today = game.state.today
    if today.is_over() { return }

    expect has_roof(screen) == is_tall
    for room in 0..room_count {
      is_awaited = game.state.chalk_marks.any((pair, mark) => {
        mark == room and today.pairs.places[pair.owner] is :hand(_)
      })

      arrow = if is_awaited { "→" } else { " " }
      expect drawn_door(screen, room) == "{arrow}{door_number(room)}{expected_mark(today, room)}"
    }
  }
}

test "a guest who has left can be told from a sleeper whose mat is empty, without color" {
  // The porter takes the pair from 106, and 404 leaves for a train at 5:59.
  screen = screen_after("lz" + ".".repeat(60))
  expect drawn_mat(screen, room_at(106)) == drawn_mat(screen, room_at(404))
  expect drawn_door(screen, room_at(106)) == " 106 " and drawn_door(screen, room_at(404)) == " 404-"
}

test "on the quiet shift, four doors show z, and nothing is overheard until 5:45" {
  var game = Game.new(7, :quiet)
  start = game.press("")
  expect List.filled_by(40, room => drawn_door(start, room)).count(door => door.ends_with("z")) == 4
  expect game.press(".".repeat(44)).contains("Snoring")

  screen = game.press(".")
  expect screen.starts_with("5:45:00") and screen.contains(" 0 complaints")
  expect screen.count(" nods ") + screen.count(" grumbles") == 1
}

// How a terminal with these colors is told to show a style.
fn as_sent(style: tui.Style, palette: ColorSupport) -> tui.Style {
  sent = tui.format_runs([tui.Run { text: "x", style }], palette)
  tui.Style {}.after_codes(sent.cut('m').0[2..])
}

test "a door's number isn't yellow on yellow on a terminal with 16 colors" {
  var game = Game.new()
  door = game.frame_after("").runs()[7].first_where(run => run.text.contains("101"))
    else panic("there's no door 101")
  sent = as_sent(door.style, :ansi16)
  expect (sent.color, sent.background) != (:numbered(11), :yellow)
}

// These are xterm's own.
const sixteen_colors = [
  0x000000, 0xcd0000, 0x00cd00, 0xcdcd00, 0x0000ee, 0xcd00cd, 0x00cdcd, 0xe5e5e5,
  0x7f7f7f, 0xff0000, 0x00ff00, 0xffff00, 0x5c5cff, 0xff00ff, 0x00ffff, 0xffffff,
]

fn xterm_rgb(color: tui.Color) -> List<Int> {
  basic: List<tui.Color> = [:black, :red, :green, :yellow, :blue, :magenta, :cyan, :white]
  number: Int = match color {
    :numbered(index) => index
    else => basic.find(color) else panic("{color} isn't one of the 256")
  }

  levels = [0, 95, 135, 175, 215, 255]
  match number {
    0..=15 => [16, 8, 0].map(shift => (sixteen_colors[number] >> shift) & 0xff)
    16..=231 => [36, 6, 1].map(place => levels[(number - 16) / place % 6])
    else => List.filled(3, 8 + 10 * (number - 232))
  }
}

fn luminance(color: tui.Color) -> F64 {
  light = xterm_rgb(color).map(level => colors.srgb_to_linear(F64(level) / 255.0))
  0.2126 * light[0] + 0.7152 * light[1] + 0.0722 * light[2]
}

// The ratio that WCAG defines, from 1 to 21.
fn contrast(style: tui.Style) -> F64 {
  (ink, paper) = (luminance(style.color), luminance(style.background))
  (max(ink, paper) + 0.05) / (min(ink, paper) + 0.05)
}

test "whatever has a background of its own can be read, with 16 colors or 256" (
  seed: u32,
  shift: Shift,
  minutes: Minutes,
  is_tall: Bool,
  inputs: Inputs,
) {
  set_time_limit(120s)
  var game = Game.at(seed, shift, minutes, is_tall), styles = List<tui.Style>()
  for input in inputs {
    for line in game.frame_after(input.keys).runs() {
      for run in line {
        if run.style.background is not :usual { styles.push_unique(run.style) }
      }
    }
  }

  for style in styles {
    for palette in [ColorSupport.ansi16, :ansi256] {
      expect contrast(as_sent(style, palette)) >= 3.0
    }
  }
}

test "the hotel has a roof from 30 rows" {
  var game = Game.new(7)
  expect not has_roof(game.resize((80, 29))) and has_roof(game.resize((80, 30)))
}
