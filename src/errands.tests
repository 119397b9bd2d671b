// Ways for tests to send the porter about.
import ./app { App }
import ./book { Pair }
import ./controls { walking_keys }
import ./hotel { Room }
import ./morning { Morning }

pub fn go(edit today: Morning, room: Room) {
  for direction in today.porter.route_to(room) { today.walk(direction) }
}

// The same walk as a player makes it, which also changes the pair that they're looking at.
pub fn go_as_player(edit state: App, room: Room) {
  for direction in state.today.porter.route_to(room) { state.walk(direction) }
}

// The keys to press for that walk.
pub fn keys_to(today: Morning, room: Room) -> Text {
  today.porter.route_to(room).map(direction => "{walking_keys(direction).1}").join("")
}

pub fn mat_of(today: Morning, pair: Pair) -> Room {
  :mat(room) = today.pairs.places[pair.owner] else panic("the pair isn't on a mat")
  room
}

// Uses the left hand, which ends up holding whatever was at `room`.
pub fn deliver(edit today: Morning, pair: Pair, room: Room) {
  go(edit today, mat_of(today, pair))
  today.use_hand(:left)
  go(edit today, room)
  today.use_hand(:left)
}
