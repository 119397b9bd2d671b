test "a hand picks a pair up, trades it for another, and puts that down" {
  var pairs = Whereabouts.new()
  pairs.exchange(:hand(:left), :mat(1))
  expect pairs.pair_at(:hand(:left)) == Pair { owner: 0 } and pairs.pair_at(:mat(1)) is none

  pairs.exchange(:hand(:left), :mat(2))
  expect pairs.places[0] == :mat(2) and pairs.places[1] == :hand(:left)

  pairs.exchange(:hand(:left), :mat(1))
  expect pairs.places[1] == :mat(1) and pairs.pair_at(:hand(:left)) is none
}

test "muddling never brings a pair home" {
  var pairs = Whereabouts.new()
  pairs.muddle(0, 1)
  pairs.muddle(4, 3)
  expect pairs == Whereabouts.new()

  pairs.muddle(1, 5)
  expect pairs.places[0] == :mat(5) and pairs.places[4] == :mat(1)
}
