// The guest book: who sleeps in each room, and when they get up. This file has its rules, and the
// ways to look a guest up.
part book/dealing, book/full_pages, book/guessing

import ./clues { Clues }
import ./hotel { Room, Time, door_number, room_count }
import ./shoes { ShoeSize, Shoes, largest_size, smallest_size }

// The book has a page for each shoe size.
const page_count = largest_size - smallest_size + 1
pub const guests_per_page = room_count / page_count

// A pair is known by its owner's room, which gives every pair exactly one owner.
pub data Pair { owner: Room }

pub data EarlyCall { time: Time, has_train: Bool }

// A guest with no early call sleeps until the breakfast gong. Without `has_remark`, the remark
// among their clues still gives their shoes its mud, but was never written in the book.
pub data Guest { name: Text, clues: Clues, call: EarlyCall?, has_remark: Bool }

pub type Book { pub readonly guests: List<Guest> }
  claim @guests.size == room_count
  // No two guests' clues describe the same shoes, counting any remarks that weren't written.
  claim every a in 0..@guests.size {
    every b in 0..a { @guests[a].clues.shoes() != @guests[b].clues.shoes() }
  }
  // Every page is full.
  claim every size in smallest_size..=largest_size {
    @guests.count(guest => guest.clues.size == size) == guests_per_page
  }
  // Every early call is made, since none is at five o'clock sharp, before the clock has moved.
  claim every guest in @guests {
    if guest.call is some(call) { call.time > 0 }
  }

pub fn Book.shoes(self, pair: Pair) -> Shoes {
  // The owner's clues match this pair and nobody else's do, counting remarks that weren't written.
  // What a reader can tell without those is in `names_every_owner`.
  claim every room, guest in @guests { (guest.clues.shoes() == result) == (room == pair.owner) }

  @guests[pair.owner].clues.shoes()
}

// Whether the guest in this room would take this pair for their own.
pub fn Book.accepts(self, room: Room, pair: Pair) -> Bool {
  claim if pair.owner == room { result }

  @shoes(pair).passes_for(@guests[room].clues.shoes())
}

pub fn Book.guest_label(self, room: Room) -> Text { "{@guests[room].name} ({door_number(room)})" }

pub fn Book.rooms_where(self, is_wanted: fn(Guest) -> Bool) -> List<Room> {
  claim result.size == @guests.count(is_wanted)

  var rooms = List<Room>()
  for room in 0..room_count {
    if is_wanted(@guests[room]) { rooms.push(room) }
  }

  rooms
}

pub fn Book.page(self, size: ShoeSize) -> List<Room> {
  claim result.size == guests_per_page

  @rooms_where(guest => guest.clues.size == size)
}

// The early risers, earliest first.
pub fn Book.calls(self) -> List<(Room, EarlyCall)> {
  var calls = List<(Room, EarlyCall)>()
  for room in 0..room_count {
    if @guests[room].call is some(call) { calls.push((room, call)) }
  }

  calls.sorted_by(((_, call)) => call.time)
}
