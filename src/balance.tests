// Plays whole mornings on the usual shift, to check that the clock is tight but fair.
import ./book { Pair }
import ./errands { go }
import ./hotel { Room, gong_time, room_count, ticks_per_minute }
import ./morning { Morning }
import ./report { Report }
import ./whereabouts { Hand }

// Like a player, he sees size and style from afar, but knows an owner only from standing at the
// mat.
type Porter { today: Morning, examined: Set<Pair> = Set(), visits: List<(Room, Hand?)> = [] }

fn Porter.distance(self, room: Room) -> Int {
  @today.porter.route_to(room).sum(direction => direction.ticks)
}

fn Porter.held(self, hand: Hand) -> Pair? { @today.pairs.pair_at(:hand(hand)) }

fn Porter.is_pending(self, room: Room) -> Bool {
  place = @today.pairs.places[room]
  place != :mat(room) and place is not :feet(_)
}

fn Porter.nearest_mat(self, is_wanted: fn(Room, Pair) -> Bool) -> Room? {
  var rooms = List<Room>()
  for room in 0..room_count {
    if @today.pairs.pair_at(:mat(room)) is some(pair) and is_wanted(room, pair) { rooms.push(room) }
  }

  rooms.min_by(room => @distance(room))
}

fn Porter.visit(edit self, room: Room, hand: Hand? = none) {
  @visits.push((room, hand))
  go(edit @today, room)
  if hand is some(used) { @today.use_hand(used) }
}

// Delivers this guest's pair if he has it, or else tries the nearest mat that might.
fn Porter.hurry_for(edit self, room: Room) {
  own = Pair { owner: room }
  if Hand.all.first_where(hand => @held(hand) == own) is some(hand) { return @visit(room, hand) }

  mat = @nearest_mat((at, pair) => {
    @today.book.accepts(room, pair)
      and pair.owner != at
      and (pair == own or not @examined.has(pair))
  }) else panic("a pending pair is on no mat")

  @visit(mat)
  found = @today.pairs.pair_at(:mat(mat)) else return
  @examined.add(found)
  if found == own {
    @visit(mat, if @held(:left) is none { :right } else { :left })
  }
}

fn Porter.do_nearest_job(edit self) -> Bool {
  if Hand.all.first_where(hand => @held(hand) is none) is some(free) {
    safe_mat =
      @nearest_mat((room, pair) => pair.owner != room and @today.book.guests[room].call is none)
    if safe_mat is some(room) {
      @visit(room, free)
      return true
    }
  }

  deliveries = Hand.all.filter_map(hand => @held(hand).map(pair => (pair.owner, hand)))
  (door, full) = deliveries.min_by(((room, _)) => @distance(room)) else return false
  @visit(door, full)
  true
}

// He drops everything for an early riser whose call is within `foresight` minutes.
fn play(seed: Int, foresight: Int?) -> Porter {
  var porter = Porter { today: Morning.new(seed, :usual) }
  while not porter.today.is_over() {
    urgent = porter.today.book.calls().first_where(((room, call)) => {
      foresight is some(minutes)
        and porter.is_pending(room)
        and call.time - porter.today.now <= minutes * ticks_per_minute
    })

    if urgent is some((room, _)) {
      porter.hurry_for(room)
    } else if not porter.do_nearest_job() {
      porter.today.wait(gong_time)
    }
  }

  porter
}

// The doors to visit for a spotless morning, and the hand to use at each.
pub fn winning_round(seed: Int) -> List<(Room, Hand?)> { play(seed, 10).visits }

fn is_spotless(seed: Int, foresight: Int?) -> Bool {
  outcome = Report.new(play(seed, foresight).today)
  outcome.in_own_shoes == 40 and outcome.complaints.is_empty()
}

fn spotless_of_a_hundred(foresight: Int?) -> Int {
  List.filled_by(100, seed => seed).count(seed => is_spotless(seed, foresight))
}

test "a porter who thinks ten minutes ahead has a spotless morning" {
  expect spotless_of_a_hundred(10) == 100
}

test "a porter who ignores the early risers hardly ever has a spotless morning" {
  expect spotless_of_a_hundred(none) <= 5
}

// The numbers that the game picks from when it's given no seed.
type RandomSeed = Int where 0 <= it < 100_000

// Ten minutes isn't right for about one morning in a hundred.
test "any usual morning can be won, by thinking far enough ahead" (seed: RandomSeed) {
  expect List.filled_by(40, less => 40 - less).any(minutes => is_spotless(seed, minutes))
}
