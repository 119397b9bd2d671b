// A round of the corridors, and the check that it wins a morning.
import ./book { Pair }
import ./hotel { Direction, Room, Time, gong_time }
import ./morning { Morning }
import ./report { Report }
import ./whereabouts { Hand }

// A walk to a door, and the use of a hand there that ends at `time`.
pub data Visit {
  route: List<Direction>,
  hand: Hand,
  room: Room,
  time: Time,
  leaves: Pair?,
  takes: Pair?,
}

// Plays the round on a copy of the morning, and then waits for the gong. Returns true if every
// visit goes just as it says and ends before the gong, and the morning is spotless.
pub fn wins(visits: [Visit], start: Morning) -> Bool {
  var today = copy start
  for visit in visits {
    for direction in visit.route { today.walk(direction) }
    if today.porter.room() != visit.room
        or today.pairs.pair_at(:hand(visit.hand)) != visit.leaves
        or today.pairs.pair_at(:mat(visit.room)) != visit.takes
        or visit.leaves == visit.takes {
      return false
    }

    today.use_hand(visit.hand)
    if today.now != visit.time or today.is_over() { return false }
  }

  today.wait(gong_time)
  Report.new(today).is_spotless()
}
