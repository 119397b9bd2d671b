// A round of the corridors, and the check that it wins a morning.
import ./book { Pair }
import ./hotel { Direction, Room, Time, gong_time, room_count }
import ./morning { Morning }
import ./report { Report }
import ./whereabouts { Hand }

// A walk to a door, and the use of a hand there that ends at `time`.
pub data Visit {
  route: List<Direction>,
  hand: Hand,
  room: Room,
  time: Time,
  leaves: Pair?,
  takes: Pair?,
}

// Plays the round on a copy of the morning, and then waits for the gong. Returns none unless every
// visit goes just as it says, and ends before the gong.
fn played(visits: [Visit], start: Morning) -> Morning? {
  claim if result is some(ending) { ending.now == gong_time }

  var today = copy start
  for visit in visits {
    for direction in visit.route { today.walk(direction) }
    if today.porter.room() != visit.room
        or today.pairs.pair_at(:hand(visit.hand)) != visit.leaves
        or today.pairs.pair_at(:mat(visit.room)) != visit.takes
        or visit.leaves == visit.takes {
      return none
    }

    today.use_hand(visit.hand)
    if today.now != visit.time or today.is_over() { return none }
  }

  today.wait(gong_time)
  today
}

pub fn wins(visits: [Visit], start: Morning) -> Bool {
  // Every guest leaves in their own shoes, and nobody rings the desk or complains.
  claim if result {
    played(visits, start) is some(ending)
      and every room in 0..room_count { ending.pairs.places[room] == :feet(room) }
      and every seen in ending.peeks { seen.reaction is not :rings_desk | :complains(_) }
  }

  played(visits, start) is some(ending) and Report.new(ending).is_spotless()
}
