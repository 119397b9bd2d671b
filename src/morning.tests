import ./errands { deliver, go }
import ./peek { Reaction }
import ./samples { room_at }

fn reactions(today: Morning, room: Room) -> List<Reaction> {
  today.peeks.filter(seen => seen.room == room).map(seen => seen.reaction)
}

test "steps and stairs take time, but walls and empty gestures don't" {
  var today = Morning.new(1, :usual)
  today.walk(:down)
  today.use_hand(:left)
  expect today == Morning.new(1, :usual)

  today.walk(:up)
  today.walk(:right)
  today.use_hand(:left)
  expect today.now == 4 and today.porter.room() == room_at(206)

  today.use_hand(:right)
  today.walk(:up)
  expect today.now == 4
}

test "with both hands full, picking a pair up puts another down" {
  var today = Morning.new(1, :usual)
  start = today.pairs
  for hand in [Hand.left, Hand.right, Hand.left] {
    today.walk(:right)
    today.use_hand(hand)
  }

  expect today.pairs.pair_at(:hand(:left)) == start.pair_at(:mat(room_at(108)))
  expect today.pairs.pair_at(:hand(:right)) == start.pair_at(:mat(room_at(107)))
  expect today.pairs.pair_at(:mat(room_at(108))) == start.pair_at(:mat(room_at(106)))
}

test "an early riser rings every time that the mat is empty" {
  var today = Morning.new(1, :usual)
  (room, call) = today.book.calls()[0]
  go(edit today, room)
  today.use_hand(:left)
  today.wait(call.time - today.now - 1)
  expect today.peeks.is_empty()

  today.wait(1)
  expect today.peeks == [Peek { time: call.time, room, reaction: :rings_desk }]

  today.wait(10 * hotel.ticks_per_minute)
  expect reactions(today, room) == [:rings_desk, :rings_desk]
}

test "an early riser wears a plausible pair away, and doesn't look out again" {
  var today = Morning.new(1, :usual)
  (room, _) = today.book.calls()[0]
  pair = each(Pair { owner: room }, lookalike(today.book, room) else panic("no lookalike"))
  deliver(edit today, pair, room)
  today.wait(gong_time)
  expect reactions(today, room) == [:approves(pair), :wears(pair)]
  expect today.pairs.places[pair.owner] == :feet(room)
}

test "a lookalike can be taken back while its admirer dresses" {
  var today = Morning.new(1, :usual)
  (room, call) = today.book.calls()[2]
  own = Pair { owner: room }
  planted = lookalike(today.book, room) else panic("no lookalike")
  today.wait(call.time)
  deliver(edit today, own, room)
  today.wait(gong_time)
  expect reactions(today, room) == [:approves(planted), :wears(own)]
}

test "everyone has looked out by the gong, and nothing happens after it" (seed: u32, shift: Shift) {
  var today = Morning.new(seed, shift)
  today.walk(:left)
  today.wait(gong_time)
  expect today.is_over() and Set.of(today.peeks.map(seen => seen.room)).size == 40

  ended = today
  today.walk(:left)
  today.use_hand(:left)
  today.wait(1)
  expect today == ended
}

test "every third early riser usually starts with a plausible pair" {
  rank = each(2, 5, 8, 11)
  mornings = List.filled_by(100, seed => Morning.new(seed, :usual))
  tempted = mornings.count(today => {
    (room, _) = today.book.calls()[rank]
    today.pairs.pair_at(:mat(room)) is some(pair) and today.book.accepts(room, pair)
  })

  expect tempted >= 75
}

test "he's done when his last use of a hand that moved a pair ends" {
  var today = Morning.new(1, :usual)
  today.walk(:right)
  today.use_hand(:left)
  expect today.done_at == 2

  // An empty hand at an empty mat moves nothing, and nor does a full one on the stairs.
  today.wait(4)
  today.use_hand(:right)
  today.walk(:left)
  today.use_hand(:left)
  today.wait(gong_time)
  today.use_hand(:left)
  expect today.done_at == 2
}
