fn book_for(seed: u32) -> Book {
  var rng = random.new(seed)
  Book.new(edit rng)
}

test "a seed always gives the same book, and another seed another" {
  expect book_for(1) == book_for(1) and book_for(1) != book_for(2)
}

test "each trait has the four wordings that dealing relies on" {
  expect Style.all.all(style => Luggage.all.count(luggage => luggage.style == style) >= 4)
  expect Wear.all.all(wear => Trade.all.count(trade => trade.wear == wear) >= 4)
  expect Mud.all.all(mud => Remark.all.count(remark => remark.mud == mud) >= 4)
}

test "forty guests have forty names and forty different pairs" (seed: u32) {
  guests = book_for(seed).guests
  expect Set.of(guests.map(guest => guest.name)).size == 40
  expect Set.of(guests.map(guest => guest.clues.shoes())).size == 40
}

test "every page has five guests, and some would wear each other's shoes" (seed: u32) {
  book = book_for(seed)
  for size in smallest_size..=largest_size {
    page = book.page(size)
    expect page.size == 5
    expect page.any(room => page.any(owner => owner != room and book.accepts(room, Pair { owner })))
  }
}

test "twelve guests rise early, in order, and six of them have trains" (seed: u32) {
  calls = book_for(seed).calls().map(((_, call)) => call)
  expect calls.size == 12 and calls.count(call => call.has_train) == 6
  expect calls.map(call => call.time).is_sorted()
}

test "they rise from 5:15 to 6:38, and every second one has a train" (seed: u32) {
  calls = book_for(seed).calls().map(((_, call)) => call)
  expect hotel.clock_face(calls[0].time) == "5:15" and hotel.clock_face(calls[11].time) == "6:38"
  for rank, call in calls { expect call.has_train == (rank % 2 == 1) }
}
