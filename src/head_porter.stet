// Looks for a spotless round. It only proposes one: round.wins decides.
//
// Before each visit he tries every door with each hand, imagines finishing the morning by simply
// taking the pairs home in the order that they're needed, and makes the visit that turns out best.
// He never waits, since a pair can't be home too soon.
import ./book { Book, Pair }
import ./hotel { Room, Spot, Time, corridor_length, door_spot, floor_count, gong_time, room_count }
import ./morning { Morning }
import ./peek
import ./round { Visit }
import ./whereabouts { Hand }

// How long it takes from each spot to each door.
const walking_ticks: List<List<Size>> = List.filled_by(floor_count * corridor_length, at => {
  spot = Spot { floor: at / corridor_length, position: at % corridor_length }
  List.filled_by(room_count, room => spot.route_to(room).sum(direction => direction.ticks))
})

// A guest needs some pair on their mat when they first look out, and their own once they're
// dressed.
data Need { room: Room, any_pair_by: Time, own_pair_by: Time }

// The morning as he imagines it, with no guests, and a clock that can run past the gong.
type Sketch {
  mats: List<Pair?>,
  hands: [Pair?; 2] = [none, none],
  porter: Spot,
  now: Int = 0,
  // The ticks by which guests' needs have been met late, added up.
  lateness: Int = 0,
}

fn needs(guest_book: Book) -> List<Need> {
  var found = List<Need>()
  for room in 0..room_count {
    guest = guest_book.guests[room]
    first = peek.next_time(guest, 0)
    dressed = if peek.is_dressed(guest, first) { first } else { peek.next_time(guest, first) }
    found.push(Need { room, any_pair_by: first, own_pair_by: dressed })
  }

  found
}

fn Sketch.is_home(self, room: Room) -> Bool { @mats[room] == Pair { owner: room } }

fn Sketch.visit(edit self, need: Need, hand: Hand) {
  @now += Int(walking_ticks[@porter.floor * corridor_length + @porter.position][need.room]) + 1
  @porter = door_spot(need.room)
  if @mats[need.room] is none { @lateness += max(@now - need.any_pair_by, 0) }
  swap(edit @hands[Int(hand)], edit @mats[need.room])
  if @is_home(need.room) { @lateness += max(@now - need.own_pair_by, 0) }
}

fn Sketch.hand_with(self, pair: Pair?) -> Hand? {
  Hand.all.first_where(hand => @hands[Int(hand)] == pair)
}

// Takes home what he holds, and whatever he picks up by doing so.
fn Sketch.empty_hands(edit self, by_room: [Need]) {
  for hand in Hand.all {
    while @hands[Int(hand)] is some(pair) { @visit(by_room[pair.owner], hand) }
  }
}

// How late he'd be, and when he'd be done, if he took the rest home in this order. Once the early
// risers have theirs, he saves steps by delivering each pair that comes to hand.
fn outlook(take sketch: Sketch, by_room: [Need], by_urgency: [Need]) -> (Int, Int) {
  for need in by_urgency {
    if need.own_pair_by == gong_time { sketch.empty_hands(by_room) }
    if sketch.is_home(need.room) { continue }

    own = Pair { owner: need.room }
    if sketch.mats.find(own) is some(mat) {
      sketch.visit(by_room[mat], sketch.hand_with(none) else :left)
    }

    sketch.visit(need, sketch.hand_with(own) else panic("a pair is on no mat and in no hand"))
  }

  (sketch.lateness, sketch.now)
}

// The uses of a hand that would move a pair, apart from one that's home.
fn Sketch.choices(self, by_room: [Need]) -> List<(Need, Hand)> {
  var found = List<(Need, Hand)>()
  for need in by_room {
    for hand in Hand.all {
      if not @is_home(need.room) and @hands[Int(hand)] != @mats[need.room] {
        found.push((need, hand))
      }
    }
  }

  found
}

// Returns none if he can't get every pair home by the gong.
pub fn propose(start: Morning) -> List<Visit>? {
  by_room = needs(start.book)
  by_urgency = by_room.sorted_by(need => need.own_pair_by)
  var sketch = Sketch {
    mats: by_room.map(need => start.pairs.pair_at(:mat(need.room))),
    porter: start.porter,
  }

  var visits = List<Visit>()
  loop {
    (need, hand) = sketch.choices(by_room).min_by(((need, hand)) => {
      var after = copy sketch
      after.visit(need, hand)
      outlook(after, by_room, by_urgency)
    }) else return visits

    route = sketch.porter.route_to(need.room)
    sketch.visit(need, hand)
    visits.push(Visit {
      route,
      hand,
      room: need.room,
      time: try Time.of(sketch.now),
      leaves: sketch.mats[need.room],
      takes: sketch.hands[Int(hand)],
    })
  }
}
