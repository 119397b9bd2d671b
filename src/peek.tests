import ./book { EarlyCall }
import ./hotel { clock_face }
import ./samples { book_for }

fn peek_times(call: EarlyCall?) -> Text {
  guest = Guest { ..book_for(1, :usual).guests[0], call }
  var now: Time = 0, times = List<Text>()
  while now < gong_time {
    now = next_time(guest, now)
    times.push(clock_face(now))
  }

  times.join(" ")
}

expect peek_times(none) == "7:00"

expect peek_times(EarlyCall { time: 86 * ticks_per_minute, has_train: false })
  == "6:26 6:36 6:46 6:56 7:00"

// A peek that falls on the gong counts once.
expect peek_times(EarlyCall { time: 80 * ticks_per_minute, has_train: false })
  == "6:20 6:30 6:40 6:50 7:00"

test "a guest with a train acts at the first peek, and any other at the second" {
  guest_book = book_for(1, :usual)
  for (room, call) in guest_book.calls() {
    own = Pair { owner: room }
    size = guest_book.shoes(own).size
    misfit = Pair { owner: guest_book.rooms_where(guest => guest.clues.size != size)[0] }
    expect reaction(guest_book, room, none, call.time) == :rings_desk
    expect reaction(guest_book, room, own, call.time)
      == if call.has_train { :wears(own) } else { :approves(own) }
    expect reaction(guest_book, room, misfit, call.time)
      == if call.has_train { :complains(misfit) } else { :grumbles(misfit) }

    later = next_time(guest_book.guests[room], call.time)
    expect reaction(guest_book, room, own, later) == :wears(own)
    expect reaction(guest_book, room, misfit, later) == :complains(misfit)
  }
}
