// What the screens should say of a guest, worked out from the rules and not by the game's own code.
import ../app { App }
import ../book { Guest }
import ../hotel { Room, Time }
import ../morning { Morning }
import ./reading { no_remark }

pub fn has_left(today: Morning, room: Room) -> Bool { today.pairs.places.has(:feet(room)) }

// When this guest's early call next has them look out, if that's before the gong.
pub fn next_early_peek(today: Morning, room: Room) -> Time? {
  var time: Int = try today.book.guests[room].call?.time
  while time <= today.now { time += 40 }
  if time < 480 { time } else { none }
}

pub fn expected_remark(state: App, room: Room) -> Text {
  Guest { clues, call, .. } = state.today.book.guests[room]
  has_train = call is some(early) and early.has_train
  if state.deal.shift is :rush and has_train { no_remark } else { clues.remark.words }
}
