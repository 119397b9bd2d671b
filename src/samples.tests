// Rooms, books and times for any test to use.
import random
import ./book { Book, Pair }
import ./hotel { Room, clock_face, door_number, room_count, ticks_per_minute }
import ./shifts { Shift }

// The room with this number on its door.
pub fn room_at(door: Int) -> Room {
  for room in 0..room_count {
    if door_number(room) == door { return room }
  }

  panic("there's no door {door}")
}

// The pair that belongs to the guest behind this door.
pub fn pair_of(door: Int) -> Pair { Pair { owner: room_at(door) } }

pub fn book_for(seed: u32, shift: Shift) -> Book {
  var rng = random.new(seed)
  Book.new(shift, edit rng)
}

// The early calls, with a star for a train.
pub fn timetable(guest_book: Book) -> Text {
  calls = guest_book.calls().map(((_, call)) => call)

  // The text has no seconds, so it would hide any.
  expect calls.all(call => call.time % ticks_per_minute == 0)
  calls.map(call => "{clock_face(call.time)}{if call.has_train { "*" } else { "" }}").join(" ")
}

// Minutes after five, and before the gong.
pub type Minutes = Int where 0 <= it < 120
