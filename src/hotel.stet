// The building and its clock.

pub const floor_count = 4
pub const rooms_per_floor = 10
pub const room_count = floor_count * rooms_per_floor

// A corridor has stairs, five doors, stairs, five doors and stairs.
pub const corridor_length = 13
const stairs_spacing = 6

// Time is counted in ticks from five o'clock. The porter passes one door in a tick.
pub const ticks_per_minute = 4
pub const gong_time = 120 * ticks_per_minute

pub type Time = Int where 0 <= it <= gong_time
pub type Room = Int where 0 <= it < room_count
pub type Floor = Int where 0 <= it < floor_count
pub type Position = Int where 0 <= it < corridor_length

pub data Spot { floor: Floor, position: Position }

pub table Direction | across: Int | upward: Int | ticks: Size {
  left              | -1          | 0           | 1
  right             | 1           | 0           | 1
  up                | 0           | 1           | 2
  down              | 0           | -1          | 1
}

// The number on the door, from 101 to 410.
pub fn door_number(room: Room) -> Int {
  (room / rooms_per_floor + 1) * 100 + room % rooms_per_floor + 1
}

pub fn clock_face(time: Time) -> Text {
  minutes = time / ticks_per_minute
  "{5 + minutes / 60}:{(minutes % 60).zero_pad(2)}"
}

// Returns none on the stairs.
pub fn Spot.room(self) -> Room? {
  if @position % stairs_spacing == 0 { return none }
  @floor * rooms_per_floor + @position - @position / stairs_spacing - 1
}

// Returns none if there's no way through.
pub fn Spot.neighbor(self, direction: Direction) -> Spot? {
  if direction.upward != 0 and @room() is not none { return none }
  Spot {
    floor: try Floor.of(@floor + direction.upward),
    position: try Position.of(@position + direction.across),
  }
}
