import ./balance
import ./errands
import ./samples { pair_of }

// The visits of the porter in balance.tests, noted down as he makes them.
fn noted_round(start: Morning, stops: [(Room, Hand?)]) -> List<Visit> {
  var today = copy start, visits = List<Visit>()
  for (room, used) in stops {
    hand = used else continue
    route = today.porter.route_to(room)
    errands.go(edit today, room)
    (leaves, takes) = (today.pairs.pair_at(:hand(hand)), today.pairs.pair_at(:mat(room)))
    today.use_hand(hand)
    visits.push(Visit { route, hand, room, time: today.now, leaves, takes })
  }

  visits
}

test "a spotless round wins its own morning, and no other" {
  visits = noted_round(Morning.new(1, :usual), balance.winning_round(1))
  expect wins(visits, Morning.new(1, :usual)) and not wins(visits, Morning.new(2, :usual))
}

test "a round that stops short doesn't win" {
  visits = noted_round(Morning.new(1, :usual), balance.winning_round(1))
  expect not wins(visits.first_items(each(0, visits.size - 1)), Morning.new(1, :usual))
}

test "a round doesn't win if it says anything that doesn't happen" {
  var visits = noted_round(Morning.new(1, :usual), balance.winning_round(1))
  at = each(0, 20, visits.size - 1)
  visit = visits[at]
  other = pair_of(each(101, 410))
  visits[at] = each(
    Visit { ..visit, time: visit.time + 1 },
    Visit { ..visit, room: (visit.room + 1) % 40 },
    Visit { ..visit, route: visit.route + [Direction.left, Direction.right] },
    Visit { ..visit, leaves: other },
    Visit { ..visit, takes: other },
  )
  expect wins(visits, Morning.new(1, :usual)) == (visits[at] == visit)
}
