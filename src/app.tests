import ./errands

// In this morning, room 305 peeks at 5:15 and 5:25, and room 110 at 5:25, dressed for a train.
const seed = 1
const first_riser: Room = 24
const train_catcher: Room = 9

fn App.visit(edit self, room: Room, hand: Hand) {
  for direction in errands.route(@today.porter, room) { @walk(direction) }
  @use_hand(hand)
}

// Takes the pair in the left hand, and examines it.
fn App.fetch(edit self, pair: Pair) { @visit(errands.mat_of(@today, pair), :left) }

fn App.chalk_for(edit self, room: Room) {
  page = @today.book.page(@today.book.guests[room].clues.size)
  @chalk(page.find(room) else panic("the guest isn't on their page"))
}

fn App.wait_until(edit self, minutes_after_five: Int) {
  while @today.now < minutes_after_five * ticks_per_minute { @wait_a_minute() }
}

// A pair of this guest's size that they would reject.
fn App.misfit_for(self, room: Room) -> Pair {
  page = @today.book.page(@today.book.guests[room].clues.size)
  owner = page.first_where(other => not @today.book.accepts(room, Pair { owner: other }))
  Pair { owner: owner else panic("the whole page has one style") }
}

test "a pair that's chalked for another room isn't ticked, even at its owner's door" {
  var state = App.new(seed)
  state.fetch(Pair { owner: first_riser })
  state.chalk_for(state.misfit_for(first_riser).owner)
  state.visit(first_riser, :left)
  expect state.today.pairs.places[first_riser] == :mat(first_riser)
  expect not state.is_ticked(first_riser)
}

test "an unchalked pair is ticked only if the player put it there, and it has the guest's size" {
  var state = App.new(seed)
  expect state.mats_to_do() == 40

  room = each(0..room_count)
  pair = state.today.pairs.pair_at(:mat(room)) else panic("a mat starts empty")
  state.visit(room, :left)
  state.use_hand(:left)
  guests = state.today.book.guests
  expect state.is_ticked(room) == (guests[pair.owner].clues.size == guests[room].clues.size)
}

test "a grumble and a complaint both take the tick away" {
  var state = App.new(seed)
  (room, minutes) = each((first_riser, 15), (train_catcher, 25))
  state.fetch(state.misfit_for(room))
  state.visit(room, :left)
  expect state.is_ticked(room)

  state.wait_until(minutes)
  expect not state.is_ticked(room)
}

test "a pair that one guest rejected can be ticked at another's door" {
  var state = App.new(seed)
  pair = state.today.pairs.pair_at(:mat(first_riser)) else panic("a mat starts empty")
  state.wait_until(15)
  expect state.today.peeks.any(seen => seen.rejects(pair))

  state.fetch(pair)
  state.visit(pair.owner, :left)
  expect state.is_ticked(pair.owner)
}
