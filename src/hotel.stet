// The building and its clock.

pub const floor_count = 4
pub const rooms_per_floor = 10
pub const room_count = floor_count * rooms_per_floor

// A corridor has stairs, five doors, stairs, five doors and stairs.
pub const corridor_length = 13
const stairs_spacing = 6
const staircases: [Position; 3] = [0, stairs_spacing, 2 * stairs_spacing]

// Time is counted in ticks from five o'clock. The porter passes one door in a tick.
pub const ticks_per_minute = 4
pub const gong_time = 120 * ticks_per_minute

// How long the use of a hand takes. `Direction` has the times for walking.
pub const hand_ticks = 1

pub type Time = Int where 0 <= it <= gong_time
pub type Room = Int where 0 <= it < room_count
pub type Floor = Int where 0 <= it < floor_count
pub type Position = Int where 0 <= it < corridor_length

pub data Spot { floor: Floor, position: Position }

pub table Direction | across: Int | upward: Int | ticks: Size {
  left              | -1          | 0           | 1
  right             | 1           | 0           | 1
  up                | 0           | 1           | 2
  down              | 0           | -1          | 1
}

// The number on the door, from 101 to 410.
pub fn door_number(room: Room) -> Int {
  (room / rooms_per_floor + 1) * 100 + room % rooms_per_floor + 1
}

pub fn clock_face(time: Time) -> Text {
  minutes = time / ticks_per_minute
  "{5 + minutes / 60}:{(minutes % 60).zero_pad(2)}"
}

pub fn clock_with_seconds(time: Time) -> Text {
  seconds = time % ticks_per_minute * 60 / ticks_per_minute
  "{clock_face(time)}:{seconds.zero_pad(2)}"
}

// Returns none on the stairs.
pub fn Spot.room(self) -> Room? {
  claim (result is none) == (@position is 0 | 6 | 12)

  // Each door has one spot: ten to a floor, with the middle stairs after the fifth.
  claim if result is some(room) {
    @floor == room / 10 and @position == room % 10 + if room % 10 < 5 { 1 } else { 2 }
  }

  if @position % stairs_spacing == 0 { return none }
  @floor * rooms_per_floor + @position - @position / stairs_spacing - 1
}

// Returns none if there's no way through.
pub fn Spot.neighbor(self, direction: Direction) -> Spot? {
  // A step leads to the next spot, and only the stairs lead to another floor.
  claim (result is not none) == match direction {
    :left => @position > 0
    :right => @position < corridor_length - 1
    :up => @room() is none and @floor < floor_count - 1
    :down => @room() is none and @floor > 0
  }

  claim if result is some(next) {
    (next.floor - @floor, next.position - @position) == match direction {
      :left => (0, -1)
      :right => (0, 1)
      :up => (1, 0)
      :down => (-1, 0)
    }
  }

  if direction.upward != 0 and @room() is not none { return none }
  Spot {
    floor: try Floor.of(@floor + direction.upward),
    position: try Position.of(@position + direction.across),
  }
}

pub fn door_spot(room: Room) -> Spot {
  claim result.room() == room

  place = room % rooms_per_floor
  Spot { floor: room / rooms_per_floor, position: place + place / (stairs_spacing - 1) + 1 }
}

// A quickest way to a door.
pub fn Spot.route_to(self, room: Room) -> List<Direction> {
  door = door_spot(room)
  if door.floor == @floor { return along(@position, door.position) }

  stairs = staircases.min_by(at => (at - @position).abs() + (at - door.position).abs())
    else panic("there are no stairs")
  flight: Direction = if door.floor > @floor { :up } else { :down }
  along(@position, stairs)
    + List.filled((door.floor - @floor).abs(), flight)
    + along(stairs, door.position)
}

fn along(from: Position, to: Position) -> List<Direction> {
  List.filled((to - from).abs(), if to > from { Direction.right } else { Direction.left })
}
