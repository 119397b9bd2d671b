expect door_number(0) == 101 and door_number(9) == 110 and door_number(39) == 410
expect clock_face(0) == "5:00" and clock_face(gong_time - 1) == "6:59"
expect clock_face(gong_time) == "7:00"

test "the corridors pass each of the forty doors once, in order" {
  var rooms = List<Int>()
  for floor in 0..floor_count {
    for position in 0..corridor_length {
      spot = Spot { floor, position }
      if spot.room() is some(room) { rooms.push(room) }
    }
  }

  expect rooms == List.filled_by(40, room => room)
}

test "only the stairs lead to another floor" {
  position = each(0..corridor_length)
  above = Spot { floor: 1, position }.neighbor(:up)
  expect above == if position is 0 | 6 | 12 { Spot { floor: 2, position } } else { none }
}

test "there's no way out of the building" {
  expect Spot { floor: 0, position: 0 }.neighbor(each(:left, :down)) is none
  expect Spot { floor: 3, position: 12 }.neighbor(each(:right, :up)) is none
}

test "a route leads from any spot to its door" {
  for start in 0..floor_count * corridor_length {
    for room in 0..room_count {
      var spot = Spot { floor: start / corridor_length, position: start % corridor_length }
      for direction in spot.route_to(room) { spot = spot.neighbor(direction) else panic("a wall") }
      expect spot.room() == room
    }
  }
}
