import ./samples { pair_of, room_at }

test "a hand picks a pair up, trades it for another, and puts that down" {
  var pairs = Whereabouts.new()
  pairs.exchange(:hand(:left), :mat(room_at(102)))
  expect pairs.pair_at(:hand(:left)) == pair_of(101) and pairs.pair_at(:mat(room_at(102))) is none

  pairs.exchange(:hand(:left), :mat(room_at(103)))
  expect pairs.places[room_at(101)] == :mat(room_at(103))
    and pairs.places[room_at(102)] == :hand(:left)

  pairs.exchange(:hand(:left), :mat(room_at(102)))
  expect pairs.places[room_at(102)] == :mat(room_at(102)) and pairs.pair_at(:hand(:left)) is none
}

test "muddling never brings a pair home" {
  var pairs = Whereabouts.new()
  pairs.muddle(room_at(101), room_at(102))
  pairs.muddle(room_at(105), room_at(104))
  expect pairs == Whereabouts.new()

  pairs.muddle(room_at(102), room_at(106))
  expect pairs.places[room_at(101)] == :mat(room_at(106))
    and pairs.places[room_at(105)] == :mat(room_at(102))
}
