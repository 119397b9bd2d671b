import ./samples { book_for, pair_of, timetable }

test "a seed always gives the same book, and another seed another" {
  expect book_for(1, :usual) == book_for(1, :usual) and book_for(1, :usual) != book_for(2, :usual)
}

test "each trait has the four wordings that dealing relies on" {
  expect Style.all.all(style => Luggage.all.count(luggage => luggage.style == style) >= 4)
  expect Wear.all.all(wear => Trade.all.count(trade => trade.wear == wear) >= 4)
  expect Mud.all.all(mud => Remark.all.count(remark => remark.mud == mud) >= 4)
}

test "forty guests have forty names and forty different pairs" (seed: u32, shift: Shift) {
  guests = book_for(seed, shift).guests
  expect Set.of(guests.map(guest => guest.name)).size == 40
  expect Set.of(guests.map(guest => guest.clues.shoes())).size == 40
}

test "every page has five guests, and some would wear each other's shoes" (
  seed: u32,
  shift: Shift,
) {
  book = book_for(seed, shift)
  for size in smallest_size..=largest_size {
    page = book.page(size)
    expect page.size == 5
    expect page.any(room => page.any(owner => owner != room and book.accepts(room, Pair { owner })))
  }
}

test "each shift has its own times and trains" (seed: u32) {
  expect timetable(book_for(seed, :quiet)) == "5:45 6:00 6:15 6:30"
  expect timetable(book_for(seed, :usual))
    == "5:15 5:25* 5:34 5:43* 5:51 5:59* 6:06 6:13* 6:20 6:26* 6:32 6:38*"
  expect timetable(book_for(seed, :rush))
    == "5:10 5:14* 5:18 5:22* 5:26 5:30* 5:34 5:38* 5:42 5:46* 5:50 5:54* "
      + "5:58 6:02* 6:06 6:10* 6:14 6:18* 6:22 6:26* 6:30 6:34* 6:38 6:42*"
}

test "on the rush shift the twelve with trains have no remark, and everyone else has one" (
  seed: u32,
  shift: Shift,
) {
  guests = book_for(seed, shift).guests
  without = guests.filter(guest => not guest.has_remark)
  expect without.size == if shift is :rush { 12 } else { 0 }
  expect without.all(guest => guest.call is some(call) and call.has_train)
}

test "a guess is needed between two guests with no remark, and not if one of them has one" {
  // Room 310 has no remark, and 208 has. Both wear size 11 slippers, scuffed by kneeling.
  expect book_for(1, :rush).differ_only_in_mud(310, 208) and not book_for(1, :rush).needs_a_guess()

  // Rooms 301 and 409 both have trains, and size 7 slippers that are scuffed by kneeling.
  expect book_for(7, :rush).differ_only_in_mud(301, 409) and book_for(7, :rush).needs_a_guess()
}

fn Book.differ_only_in_mud(self, door: Int, other_door: Int) -> Bool {
  (ours, theirs) = (@shoes(pair_of(door)), @shoes(pair_of(other_door)))
  ours != theirs and Shoes { ..ours, mud: theirs.mud } == theirs
}
