// When guests open their doors, and what they make of what's outside.
import ./book { Book, Guest, Pair }
import ./hotel { Room, Time, gong_time, ticks_per_minute }

const time_between_peeks = 10 * ticks_per_minute

pub type Reaction =
  | rings_desk       // The mat is empty.
  | approves(Pair)   // They accept the pair, and go back in to dress.
  | wears(Pair)      // They accept it, and leave in it.
  | grumbles(Pair)   // They reject it, but there's still time to put that right.
  | complains(Pair)  // They reject it, and are kept waiting.

pub data Peek { time: Time, room: Room, reaction: Reaction }

// Guests who look out at the same time do so in the order of their rooms.
pub spec fn Peek.is_before(self, other: Peek) -> Bool {
  @time < other.time or (@time == other.time and @room < other.room)
}

// The pair that the guest says was on their mat.
pub spec fn Peek.found(self) -> Pair? {
  match @reaction {
    :rings_desk => none
    :approves(pair) | :wears(pair) | :grumbles(pair) | :complains(pair) => pair
  }
}

pub fn Peek.is_complaint(self) -> Bool { @reaction is :rings_desk | :complains(_) }

pub fn Peek.rejects(self, pair: Pair) -> Bool {
  @reaction == :grumbles(pair) or @reaction == :complains(pair)
}

// Whether a guest who hasn't left looks out at this time: at any early call, every ten minutes
// after it, and at the gong.
pub spec fn is_due(guest: Guest, time: Int) -> Bool {
  time == gong_time
    or (guest.call is some(call)
      and time >= call.time
      and (time - call.time) % (10 * ticks_per_minute) == 0)
}

// The first time after `now` that a guest who hasn't left will look out. Everyone does at the gong.
pub fn next_time(guest: Guest, now: Time) -> Time {
  claim if now < gong_time { result > now }
  claim is_due(guest, result)
  claim every sooner in now + 1..result { not is_due(guest, sooner) }

  call = guest.call else return gong_time
  if now < call.time { return call.time }
  min(now + time_between_peeks - (now - call.time) % time_between_peeks, gong_time)
}

pub fn is_dressed(guest: Guest, now: Time) -> Bool {
  // A guest is dressed for the gong, for a train, and for every peek after their first.
  claim result
    == (now == gong_time
      or (guest.call is some(call) and call.has_train)
      or any earlier in 0..now { is_due(guest, earlier) })

  prove if guest.call is some(call) { is_due(guest, call.time) }
  now == gong_time or (guest.call is some(call) and (call.has_train or now > call.time))
}

pub fn reaction(guest_book: Book, room: Room, found: Pair?, now: Time) -> Reaction {
  claim (result is :rings_desk) == (found is none)
  claim if result is :approves(pair) | :wears(pair) | :grumbles(pair) | :complains(pair) {
    found == pair
  }

  // Size and style alone decide whether a pair is accepted.
  claim if found is some(pair) {
    own = guest_book.guests[room].clues
    other = guest_book.guests[pair.owner].clues
    (result is :approves(_) | :wears(_))
      == (own.size == other.size and own.luggage.style == other.luggage.style)
  }

  // Being dressed decides between wearing and approving, and between a complaint and a grumble.
  claim if found is not none {
    (result is :wears(_) | :complains(_)) == is_dressed(guest_book.guests[room], now)
  }

  // At the gong, everyone either leaves in shoes or has a complaint.
  claim if now == gong_time { result is :wears(_) | :complains(_) | :rings_desk }

  offered = found else return :rings_desk
  match (guest_book.accepts(room, offered), is_dressed(guest_book.guests[room], now)) {
    (true, true) => :wears(offered)
    (true, false) => :approves(offered)
    (false, true) => :complains(offered)
    (false, false) => :grumbles(offered)
  }
}
