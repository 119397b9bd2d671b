// Ways for tests to send the porter about.
import ./book { Pair }
import ./hotel { Direction, Room, Spot }
import ./morning { Morning }

// A quickest way to a door.
pub fn route(from: Spot, room: Room) -> List<Direction> {
  floor = room / 10
  position = room % 10 + room % 10 / 5 + 1
  if floor == from.floor { return along(from.position, position) }

  stairs = [0, 6, 12].min_by(at => (at - from.position).abs() + (at - position).abs())
    else panic("no stairs")
  climb = List.filled(
    (floor - from.floor).abs(),
    if floor > from.floor { Direction.up } else { Direction.down },
  )
  along(from.position, stairs) + climb + along(stairs, position)
}

fn along(from: Int, to: Int) -> List<Direction> {
  List.filled((to - from).abs(), if to > from { Direction.right } else { Direction.left })
}

pub fn go(edit today: Morning, room: Room) {
  for direction in route(today.porter, room) { today.walk(direction) }
}

pub fn mat_of(today: Morning, pair: Pair) -> Room {
  :mat(room) = today.pairs.places[pair.owner] else panic("the pair isn't on a mat")
  room
}

// Uses the left hand, which ends up holding whatever was at `room`.
pub fn deliver(edit today: Morning, pair: Pair, room: Room) {
  go(edit today, mat_of(today, pair))
  today.use_hand(:left)
  go(edit today, room)
  today.use_hand(:left)
}
