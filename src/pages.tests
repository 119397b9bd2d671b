// The pieces of the head porter's round. Whole pages are tested in screens/.
import ./samples { pair_of, room_at }

test "a line of the round gives the clock, the door, the keys and the pairs" {
  visit = Visit {
    route: [:right],
    hand: :left,
    room: room_at(106),
    time: 2,
    leaves: none,
    takes: pair_of(301),
  }

  expect visit_line(visit).map(piece => piece.text).join("")
    == "5:00:30  106  lz              leaves nothing, takes 301's"
}

test "the keys for the longest walk leave a space after them" {
  for from in 0..room_count {
    for to in 0..room_count {
      expect hotel.door_spot(from).route_to(to).size + 1 < keys_width
    }
  }
}
