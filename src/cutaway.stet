// Draws the hotel with its front wall taken off.
import extra/tui { Frame, Style }
import ./app { App }
import ./hotel {
  Room, Spot, corridor_length, door_number, floor_count, gong_time, ticks_per_minute,
}
import ./look { screen_columns }
import ./morning { Morning }
import ./whereabouts { Hand }

const room_width = 7
const stairs_width = 3
const warning_ticks = 10 * ticks_per_minute

const wall = Style { color: :numbered(250), background: :numbered(236) }
const carpet = Style { color: :numbered(250), background: :numbered(52) }
const ticked_mat = Style { color: :numbered(16), background: :numbered(71) }
const lit_door = Style { color: :numbered(16), background: :numbered(221), bold: true }
const chalked_door = Style { color: :numbered(16), background: :numbered(123), bold: true }
const dark_door = Style { color: :numbered(243), background: :numbered(233) }

// With only 16 colors, this brown becomes red. A lighter one becomes yellow, like the number on it.
const shut_door = Style { color: :numbered(230), background: :rgb(120, 72, 24) }

// Each has its own mark, since the style is lost under chalk, and on a terminal without color.
table Door    | style: Style | mark: Str {
  quiet       | shut_door    | " "
  early_riser | shut_door    | "z"
  stirring    | lit_door     | "!"
  ajar        | lit_door     | "☺"
  vacated     | dark_door    | "-"
}

// A tall picture has a roof, and doors that are two rows high.
pub fn height(is_tall: Bool) -> Size {
  if is_tall { 3 * floor_count + 1 } else { 2 * floor_count }
}

pub fn draw(edit frame: Frame, state: App, is_tall: Bool) {
  storey = if is_tall { 3 } else { 2 }
  if is_tall { draw_roof(edit frame) }

  for floor in 0..floor_count {
    bottom = height(is_tall) - 1 - floor * storey
    top = bottom - storey + 1
    for row in top..bottom { frame.put(0, row, " ".repeat(screen_columns), wall) }
    frame.put(0, bottom, " ".repeat(screen_columns), carpet)

    var left = 0
    for position in 0..corridor_length {
      spot = Spot { floor, position }
      if spot.room() is some(room) {
        draw_door(edit frame, left + 1, top, bottom, state, room)
        draw_mat(edit frame, left + 1, bottom, state, room)
      } else {
        for row in top..bottom { frame.put(left, row, "╞═╡", wall) }
        frame.put(left, bottom, "╞═╡", carpet)
      }

      is_stairs = spot.room() is none
      if spot == state.today.porter {
        draw_porter(edit frame, if is_stairs { left + 1 } else { left }, bottom)
      }

      left += if is_stairs { stairs_width } else { room_width }
    }
  }
}

fn draw_roof(edit frame: Frame) {
  (tiles, sign) = ("▄▄▄█▄▄▄▄▄▄▄▄█▄▄▄", " G R A N D   H O T E L ")
  frame.put(0, 0, tiles.repeat(screen_columns / tiles.char_count()), Style { color: :numbered(60) })
  frame.put((screen_columns - sign.size) / 2, 0, sign, lit_door)
}

fn draw_porter(edit frame: Frame, column: Int, bottom: Size) {
  uniform = Style { color: :numbered(231), background: :numbered(27), bold: true }
  frame.put(column, bottom - 1, "@", uniform)
  frame.put(column, bottom, "Λ", uniform)
}

fn door_of(today: Morning, room: Room) -> Door {
  next = today.next_peek(room) else return :vacated
  if today.peeks.any(seen => seen.room == room and today.now - seen.time < ticks_per_minute) {
    return :ajar
  }

  if next == gong_time { return :quiet }
  if next - today.now <= warning_ticks { :stirring } else { :early_riser }
}

fn draw_door(edit frame: Frame, left: Int, top: Int, bottom: Int, state: App, room: Room) {
  door = door_of(state.today, room)
  is_destination = Hand.all.any(hand => {
    state.today.pairs.pair_at(:hand(hand)) is some(pair) and state.chalk_marks.get(pair) == room
  })

  (arrow, style) = if is_destination { ("→", chalked_door) } else { (" ", door.style) }
  for row in top..bottom { frame.put(left, row, "    ·", style) }
  frame.put(left, top, "{arrow}{door_number(room)}{door.mark}", style)
}

fn draw_mat(edit frame: Frame, left: Int, row: Int, state: App, room: Room) {
  pair = state.today.pairs.pair_at(:mat(room)) else return frame.put(left, row, "░░░░░", carpet)
  shoes = state.today.book.shoes(pair)
  size = "{shoes.size}".pad_end(2)
  (mark, style) = if state.is_ticked(room) {
    ("✓", ticked_mat)
  } else {
    (" ", look.on_mat(shoes.style))
  }

  frame.put(left, row, "{look.shape(shoes.style)}{mark}{size}", style)
}
