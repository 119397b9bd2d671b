// Ways for tests to send the porter about.
import ./book { Pair }
import ./hotel { Room }
import ./morning { Morning }

pub fn go(edit today: Morning, room: Room) {
  for direction in today.porter.route_to(room) { today.walk(direction) }
}

pub fn mat_of(today: Morning, pair: Pair) -> Room {
  :mat(room) = today.pairs.places[pair.owner] else panic("the pair isn't on a mat")
  room
}

// Uses the left hand, which ends up holding whatever was at `room`.
pub fn deliver(edit today: Morning, pair: Pair, room: Room) {
  go(edit today, mat_of(today, pair))
  today.use_hand(:left)
  go(edit today, room)
  today.use_hand(:left)
}
