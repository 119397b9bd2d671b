// The manager's list of swaps and complaints.
import ./book { Book, Pair }
import ./hotel { Room, Time, clock_with_seconds, gong_time, room_count }
import ./morning { Morning }
import ./peek { Peek }

// A guest who left in someone else's shoes.
pub data Swap { wearer: Room, pair: Pair }

pub data Report { in_own_shoes: Size, swaps: List<Swap>, complaints: List<Peek> }

pub fn Report.new(today: Morning) -> Report {
  claim every listed in result.swaps { is_swap(today, listed) }
  claim every other: Swap {
    if is_swap(today, other) { result.swaps.has(other) }
  }

  // No swap is listed twice.
  claim every b in 0..result.swaps.size {
    every a in 0..b { result.swaps[a].pair.owner < result.swaps[b].pair.owner }
  }

  claim result.complaints
    == today.peeks.filter(seen => seen.reaction is :rings_desk | :complains(_))

  claim result.in_own_shoes
    == range_list(0, room_count).count(room => today.pairs.places[room] == :feet(room))

  // At the gong, a guest who isn't in their own shoes is on the list, and no other has a swap or
  // complains then.
  claim if today.now == gong_time {
    every room in 0..room_count {
      (today.pairs.places[room] != :feet(room))
        == (result.swaps.any(listed => listed.wearer == room)
          or result.complaints.any(seen => seen.room == room and seen.time == gong_time))
    }
  }

  var in_own_shoes: Size = 0, swaps = List<Swap>()
  for owner in 0..room_count {
    invariant every other: Swap {
      if other.pair.owner < owner and is_swap(today, other) { swaps.has(other) }
    }

    :feet(wearer) = today.pairs.places[owner] else continue
    if wearer == owner {
      in_own_shoes += 1
    } else {
      swaps.push(Swap { wearer, pair: Pair { owner } })
    }
  }

  prove every owner, place in today.pairs.places {
    if place is :feet(wearer) and wearer != owner {
      swaps.has(Swap { wearer, pair: Pair { owner } })
    }
  }

  complaints = today.peeks.filter(seen => seen.is_complaint())
  prove every room in 0..room_count {
    if today.now == gong_time {
      today.pairs.places.has(:feet(room))
        != complaints.any(seen => seen.room == room and seen.time == gong_time)
    }
  } by {
    morning.shod_or_complaining(today, room)
  }

  Report { in_own_shoes, swaps, complaints }
}

spec fn is_swap(today: Morning, listed: Swap) -> Bool {
  listed.wearer != listed.pair.owner
    and today.pairs.places[listed.pair.owner] == :feet(listed.wearer)
}

pub fn Report.is_spotless(self) -> Bool { @swaps.is_empty() and @complaints.is_empty() }

pub fn Report.tally(self) -> Text {
  "{@swaps.size.with_noun("swap", "swaps")}, {@complaints.size.with_noun("complaint", "complaints")}"
}

pub fn Report.verdict(self) -> Str { verdict_on(room_count - @in_own_shoes, @complaints.size) }

table verdict_on(wronged_guests: Int, complaints: Int) -> Str {
  0       | 0 => "A quiet night, I take it? Splendid. Do go to bed."
  0       | _ => "They all got their own in the end. We'll say no more about it."
  1..=4   | _ => "These things happen in the best hotels. Not twice, though."
  5..=15  | _ => "The postage on all this will come out of your wages."
  16..=30 | _ => "I have seen the breakfast room. You are on pots from now on."
  _       | _ => "Leave your cap at the desk. If it is your cap."
}

// How the player's time compares with the head porter's, if the morning was spotless.
pub fn Report.race_line(self, done_at: Time, time_to_beat: Time) -> Text {
  if not @is_spotless() { return "Press p to see how it could have been done." }

  standing = if done_at < time_to_beat {
    "quicker"
  } else if done_at > time_to_beat {
    "slower"
  } else {
    "level"
  }

  (yours, his) = (clock_with_seconds(done_at), clock_with_seconds(time_to_beat))
  "You were done at {yours}, and the head porter at {his}. You were {standing}."
}

pub fn Swap.line(self, guest_book: Book) -> Text {
  owner = guest_book.guest_label(@pair.owner)
  style = guest_book.shoes(@pair).style
  "{guest_book.guest_label(@wearer)} left in the {style.words} of {owner}."
}
