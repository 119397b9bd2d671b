// Looks for a spotless round. It only proposes one: round.wins decides.
//
// Before each visit he tries every door with each hand, imagines finishing the morning by simply
// taking the pairs home in the order that they're needed, and makes the visit that turns out best.
// He never waits, since a pair can't be home too soon.
import ./book { Book, Pair }
import ./hotel {
  Room, Spot, Time, corridor_length, door_spot, floor_count, gong_time, hand_ticks, room_count,
}
import ./morning { Morning }
import ./peek
import ./round { Visit }
import ./whereabouts { Hand }

// How long it takes from each spot to each door. It's worked out when the game is built, since he
// imagines many thousands of walks for one round.
const walking_ticks = measure_walks()

fn measure_walks() -> [[[Time; room_count]; corridor_length]; floor_count] {
  var ticks = [[[Time(0); room_count]; corridor_length]; floor_count]
  for floor in 0..floor_count {
    for position in 0..corridor_length {
      for room in 0..room_count {
        route = Spot { floor, position }.route_to(room)
        ticks[floor][position][room] =
          Time.of(route.sum(direction => direction.ticks)) else panic("a walk takes all morning")
      }
    }
  }

  ticks
}

// A guest needs some pair on their mat when they first look out, and their own once they're
// dressed.
data Need { room: Room, any_pair_by: Time, own_pair_by: Time }

type Needs = List<Need> where it.size == room_count

// The morning as he imagines it, with no guests, and a clock that can run past the gong.
type Sketch {
  mats: [Pair?; room_count],
  hands: [Pair?; 2] = [none, none],
  porter: Spot,
  now: Size = 0,
  // The ticks by which guests' needs have been met late, added up.
  lateness: Size = 0,
}

fn needs(guest_book: Book) -> Needs {
  var found = List<Need>()
  for room in 0..room_count {
    guest = guest_book.guests[room]
    first = peek.next_time(guest, 0)
    dressed = if peek.is_dressed(guest, first) { first } else { peek.next_time(guest, first) }
    found.push(Need { room, any_pair_by: first, own_pair_by: dressed })
  }

  found
}

fn Sketch.is_home(self, room: Room) -> Bool { @mats[room] == Pair { owner: room } }

fn Sketch.visit(edit self, need: Need, hand: Hand) {
  @now = add_ticks(@now, walking_ticks[@porter.floor][@porter.position][need.room] + hand_ticks)
  @porter = door_spot(need.room)
  if @mats[need.room] is none { @note_deadline(need.any_pair_by) }
  swap(edit @hands[Int(hand)], edit @mats[need.room])
  if @is_home(need.room) { @note_deadline(need.own_pair_by) }
}

fn Sketch.note_deadline(edit self, deadline: Time) {
  if @now > deadline { @lateness = add_ticks(@lateness, @now - deadline) }
}

// A sketch's clock doesn't stop at the gong, so nothing proves that its sums stay in range, and
// main allows only explicit panics.
fn add_ticks(total: Size, more: Size) -> Size {
  Size.of(total + more) else panic("a round of forty doors took an age")
}

fn Sketch.hand_with(self, pair: Pair?) -> Hand? {
  Hand.all.first_where(hand => @hands[Int(hand)] == pair)
}

// Takes home what he holds, and whatever he picks up by doing so.
fn Sketch.empty_hands(edit self, by_room: Needs) {
  for hand in Hand.all {
    while @hands[Int(hand)] is some(pair) { @visit(by_room[pair.owner], hand) }
  }
}

// Takes the rest home in the order that they're needed. Once the early risers have theirs, he saves
// steps by delivering each pair that comes to hand.
fn Sketch.finish(edit self, by_room: Needs, by_urgency: [Need]) {
  for need in by_urgency {
    if need.own_pair_by == gong_time { @empty_hands(by_room) }
    if @is_home(need.room) { continue }

    own = Pair { owner: need.room }
    if @mats.find(own) is some(mat) { @visit(by_room[mat], @hand_with(none) else :left) }
    @visit(need, @hand_with(own) else panic("a pair is on no mat and in no hand"))
  }
}

// The uses of a hand that would move a pair, apart from one that's home.
fn Sketch.choices(self, by_room: Needs) -> List<(Need, Hand)> {
  var found = List<(Need, Hand)>()
  for need in by_room {
    for hand in Hand.all {
      if not @is_home(need.room) and @hands[Int(hand)] != @mats[need.room] {
        found.push((need, hand))
      }
    }
  }

  found
}

// Returns none if he can't get every pair home by the gong.
pub fn propose(start: Morning) -> List<Visit>? {
  by_room = needs(start.book)
  by_urgency = by_room.sorted_by(need => need.own_pair_by)
  var sketch = Sketch { mats: [none; room_count], porter: start.porter }
  for room in 0..room_count { sketch.mats[room] = start.pairs.pair_at(:mat(room)) }

  var visits = List<Visit>()
  loop {
    (need, hand) = sketch.choices(by_room).min_by(((need, hand)) => {
      var after = copy sketch
      after.visit(need, hand)
      after.finish(by_room, by_urgency)
      (after.lateness, after.now)
    }) else return visits

    route = sketch.porter.route_to(need.room)
    sketch.visit(need, hand)
    visits.push(Visit {
      route,
      hand,
      room: need.room,
      time: try Time.of(sketch.now),
      leaves: sketch.mats[need.room],
      takes: sketch.hands[Int(hand)],
    })
  }
}
