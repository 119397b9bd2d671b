import ./errands
import ./samples { Minutes, room_at }

// In this morning, room 305 peeks at 5:15 and 5:25, and room 110 at 5:25, dressed for a train.
const seed = 1
const first_riser = room_at(305)
const train_catcher = room_at(110)

fn App.visit(edit self, room: Room, hand: Hand) {
  errands.go_as_player(edit self, room)
  @use_hand(hand)
}

// Takes the pair in the left hand, and examines it.
fn App.fetch(edit self, pair: Pair) { @visit(errands.mat_of(@today, pair), :left) }

fn App.chalk_for(edit self, room: Room) {
  page = @today.book.page(@today.book.guests[room].clues.size)
  @chalk(page.find(room) else panic("the guest isn't on their page"))
}

fn App.wait_until(edit self, minutes_after_five: Int) {
  while @today.now < minutes_after_five * ticks_per_minute { @wait_a_minute() }
}

// A pair of this guest's size that they would reject.
fn App.misfit_for(self, room: Room) -> Pair {
  page = @today.book.page(@today.book.guests[room].clues.size)
  owner = page.first_where(other => not @today.book.accepts(room, Pair { owner: other }))
  Pair { owner: owner else panic("the whole page has one style") }
}

test "a pair that's chalked for another room isn't ticked, even at its owner's door" {
  var state = App.new(seed, :usual)
  state.fetch(Pair { owner: first_riser })
  state.chalk_for(state.misfit_for(first_riser).owner)
  state.visit(first_riser, :left)
  expect state.today.pairs.places[first_riser] == :mat(first_riser)
  expect not state.is_ticked(first_riser)
}

test "an unchalked pair is ticked only if the player put it there, and it has the guest's size" {
  var state = App.new(seed, :usual)
  expect state.mats_to_do() == 40

  room = each(0..room_count)
  pair = state.today.pairs.pair_at(:mat(room)) else panic("a mat starts empty")
  state.visit(room, :left)
  state.use_hand(:left)
  guests = state.today.book.guests
  expect state.is_ticked(room) == (guests[pair.owner].clues.size == guests[room].clues.size)
}

test "a grumble and a complaint both take the tick away" {
  var state = App.new(seed, :usual)
  (room, minutes) = each((first_riser, 15), (train_catcher, 25))
  state.fetch(state.misfit_for(room))
  state.visit(room, :left)
  expect state.is_ticked(room)

  state.wait_until(minutes)
  expect not state.is_ticked(room)
}

test "a pair that one guest rejected can be ticked at another's door" {
  var state = App.new(seed, :usual)
  pair = state.today.pairs.pair_at(:mat(first_riser)) else panic("a mat starts empty")
  state.wait_until(15)
  expect state.today.peeks.any(seen => seen.rejects(pair))

  state.fetch(pair)
  state.visit(pair.owner, :left)
  expect state.is_ticked(pair.owner)
}

type Move = walk(Direction) | use_hand(Hand) | wait | look | chalk(Line)
type Moves = List<Move> where it.size <= 60

const moves_that_may_take_time: List<Move> = [
  :walk(:left),
  :walk(:right),
  :walk(:up),
  :walk(:down),
  :use_hand(:left),
  :use_hand(:right),
  :wait,
]

fn App.make(edit self, move: Move) {
  match move {
    :walk(direction) => @walk(direction)
    :use_hand(hand) => @use_hand(hand)
    :wait => @wait_a_minute()
    :look => @examine_next()
    :chalk(line) => @chalk(line)
  }
}

fn App.held(self, hand: Hand) -> Pair? { @today.pairs.pair_at(:hand(hand)) }

fn expected_choice(before: App, move: Move, after: App) -> Pair? {
  pairs = after.today.pairs
  has_traded = Hand.all.any(hand => after.held(hand) != before.held(hand))
  is_worn = before.examined is some(pair) and pairs.places[pair.owner] is :feet(_)
  if after.today.porter == before.today.porter and not has_traded and not is_worn {
    return before.examined
  }

  if move is :use_hand(hand) and after.held(hand) is some(taken) { return taken }
  for choice in [before.examined, after.held(:left), after.held(:right)] {
    if choice is some(pair)
        and pairs.places[pair.owner] is :hand(_)
        and not after.chalk_marks.has(pair) {
      return pair
    }
  }

  on_mat = if after.today.porter.room() is some(room) { pairs.pair_at(:mat(room)) } else { none }
  on_mat else after.held(:left) else after.held(:right)
}

// Tries every move, with each of the pairs within reach chosen in turn.
fn App.check_choices(self) {
  var chosen = copy self
  for _ in 0..3 {
    chosen.examine_next()
    for move in moves_that_may_take_time {
      var after = copy chosen
      after.make(move)
      expect after.examined == expected_choice(chosen, move, after)
    }
  }
}

test "the game chooses a pair after a step or a trade, and leaves the choice alone otherwise" (
  drawn_seed: u32,
  shift: Shift,
  minutes: Minutes,
  moves: Moves,
) {
  set_time_limit(120s)
  var state = App.new(drawn_seed, shift)

  // Few random walks would fill both hands.
  for hand in Hand.all.first_items(each(0..=2)) {
    state.walk(:right)
    state.use_hand(hand)
  }

  state.wait_until(minutes)
  for move in moves {
    state.make(move)
    state.check_choices()
  }
}

test "the game chooses afresh when a guest wears the chosen pair away, whatever is carried" {
  var state = App.new(seed, :usual)
  for hand in Hand.all.first_items(each(0..=2)) {
    state.walk(:right)
    state.use_hand(hand)
    if each(false, true) { state.chalk(0) }
  }

  // This guest leaves at 5:59 in the pair that's there from the start.
  room = room_at(404)
  errands.go_as_player(edit state, room)
  state.wait_until(58)
  state.check_choices()
  expect state.today.next_peek(room) is not none
  state.wait_a_minute()
  expect state.today.next_peek(room) is none
}
