// The state of the interface. This module knows nothing about the terminal.
import ./book { Pair, guests_per_page }
import ./deal { Deal }
import ./hotel { Direction, Room, gong_time, room_count, ticks_per_minute }
import ./morning { Morning }
import ./shifts { Shift }
import ./shoes { ShoeSize }
import ./whereabouts { Hand, Place }

pub type Screen =
  | main                                 // The corridors, or after the gong the manager's list.
  | page(Page)                           // It closes to the main screen.
  | question(Question, back_to: Screen)  // The answer "no" leads to `back_to`.

pub type Page = instructions | whole_book | clue_key | head_porters_round
pub type Question = wait_for_gong | quit

// A line on a page of the guest book.
type Line = Int where 0 <= it < guests_per_page

pub type App {
  pub screen: Screen = :main,
  // It's frozen because the whole App is copied for every key.
  pub readonly deal: Frozen<Deal>,
  pub readonly today: Morning,
  // The player's guesses at owners. Guests pay no attention to them.
  pub readonly chalk_marks: Map<Pair, Room> = Map(),
  // The pair that the player is looking at. The guest book lies open at its size.
  pub readonly examined: Pair? = none,
  handled: Set<Pair> = Set(),
}
  // Looking and chalking take no time, and move nothing.
  claim every method except [walk, use_hand, wait, wait_a_minute, wait_for_gong] {
    @today == old @today
  }
  // The head porter's round is the same however the player plays.
  claim every method { @deal == old @deal }
  // The examined pair is within reach, and there's one whenever any is.
  claim if @examined is some(pair) {
    can_reach(@today, pair)
  } else {
    every owner in 0..room_count { not can_reach(@today, Pair { owner }) }
  }
  // While the porter stays put, only the player or a guest who walks off can change the choice.
  claim every method except [examine_next] {
    if old @examined is some(pair)
        and stayed_put(old @today, @today)
        and @today.pairs.places[pair.owner] is not :feet(_) {
      @examined == pair
    }
  }

spec fn can_reach(today: Morning, pair: Pair) -> Bool {
  match today.pairs.places[pair.owner] {
    :hand(_) => true
    :mat(room) => today.porter.room() == room
    :feet(_) => false
  }
}

// He stands where he stood, and holds what he held.
spec fn stayed_put(before: Morning, after: Morning) -> Bool {
  after.porter == before.porter and every owner, was in before.pairs.places {
    if was is :hand(_) or after.pairs.places[owner] is :hand(_) { after.pairs.places[owner] == was }
  }
}

pub fn App.new(seed: u32, shift: Shift) -> App {
  // The player gets the very morning that the head porter has won.
  claim result.today == result.deal.start
  claim result.deal.seed == seed and result.deal.shift == shift

  dealt = Deal.new(seed, shift)
  App { today: dealt.start, deal: Frozen.of(dealt) }
}

pub fn App.can_change_shift(self) -> Bool { @today.now == 0 }

// The pairs on the mat and in his hands, in the order that they're shown.
fn within_reach(today: Morning) -> List<Pair> {
  var places: List<Place> = [:hand(:left), :hand(:right)]
  if today.porter.room() is some(room) { places.insert(0, :mat(room)) }
  places.filter_map(place => today.pairs.pair_at(place))
}

// A pair that's carried and not yet chalked keeps the book open at its page.
fn choose_afresh(today: Morning, chalk_marks: Map<Pair, Room>, examined: Pair?) -> Pair? {
  pairs = within_reach(today)
  unsolved =
    pairs.filter(pair => today.pairs.places[pair.owner] is :hand(_) and not chalk_marks.has(pair))
  if examined is some(pair) and unsolved.has(pair) { return pair }
  unsolved.first() else pairs.first()
}

pub fn App.walk(edit self, direction: Direction) {
  start = @today.porter
  @today.walk(direction)
  if @today.porter != start { @examined = choose_afresh(@today, @chalk_marks, @examined) }
}

pub fn App.use_hand(edit self, hand: Hand) {
  was_held = @today.pairs.pair_at(:hand(hand))
  @today.use_hand(hand)
  held = @today.pairs.pair_at(:hand(hand))
  if held == was_held { return }

  if held is some(pair) { @handled.add(pair) }
  @examined = held else choose_afresh(@today, @chalk_marks, @examined)
}

fn App.wait(edit self, ticks: Size) {
  @today.wait(ticks)
  if @examined is some(pair) and @today.pairs.places[pair.owner] is :feet(_) {
    @examined = choose_afresh(@today, @chalk_marks, @examined)
  }
}

pub fn App.wait_a_minute(edit self) { @wait(ticks_per_minute) }

pub fn App.wait_for_gong(edit self) { @wait(gong_time) }

pub fn App.examine_next(edit self) {
  claim never panics

  current = @examined else return
  pairs = within_reach(@today)
  position = pairs.find(current) else panic("the examined pair is out of reach")
  @examined = pairs[(position + 1) % pairs.size]
}

pub fn App.open_page(self) -> ShoeSize? { @examined.map(pair => @today.book.shoes(pair).size) }

// Marks the examined pair for the guest on this line of the open page, or rubs that mark out.
pub fn App.chalk(edit self, line: Line) {
  pair = @examined else return
  room = @today.book.page(@today.book.shoes(pair).size)[line]
  if @chalk_marks.get(pair) == room {
    _ = @chalk_marks.swap_remove(pair)
  } else {
    @chalk_marks[pair] = room
  }
}

// Whether the player seems to have finished with this mat. It doesn't say that they're right, but
// it goes once the guest has been heard to reject the pair.
pub fn App.is_ticked(self, room: Room) -> Bool {
  pair = @today.pairs.pair_at(:mat(room)) else return false
  if @today.peeks.any(seen => seen.room == room and seen.rejects(pair)) { return false }
  if @chalk_marks.get(pair) is some(mark) { return mark == room }
  @handled.has(pair) and @today.book.shoes(pair).size == @today.book.guests[room].clues.size
}

pub fn App.mats_to_do(self) -> Size {
  var count: Size = 0
  for room in 0..room_count {
    if @today.next_peek(room) is not none and not @is_ticked(room) { count += 1 }
  }

  count
}
