import ./shifts { Shift }

fn rounds_won_of_a_hundred(shift: Shift) -> Size {
  List
    .filled_by(100, seed => Morning.new(seed, shift))
    .count(start => propose(start) is some(visits) and round.wins(visits, start))
}

test "he wins each of the first hundred mornings on the quiet and usual shifts" {
  expect rounds_won_of_a_hundred(each(Shift.quiet, :usual)) == 100
}

// Dealing is only quick if he seldom has to ask for another morning.
test "he wins nearly all of the first hundred mornings on the rush shift" {
  expect rounds_won_of_a_hundred(:rush) >= 90
}
