import ./samples { book_for, pair_of, room_at }

test "each reaction has its own words" {
  guest_book = book_for(1, :usual)
  (own, other) = (pair_of(104), pair_of(110))
  (reaction, deed, in_brief) = each(
    (Reaction.rings_desk, "rings the desk: \"My mat is empty!\"", "rings"),
    (:approves(own), "nods at the size 10 bed slippers, and goes to dress.", "nods"),
    (:wears(own), "walks off in the size 10 bed slippers.", "walks off"),
    (:grumbles(other), "grumbles: \"Mine are size 10 bed slippers.\"", "grumbles"),
    (:complains(other), "complains of a stranger's size 11 dancing shoes.", "complains"),
  )
  expect peek_line(guest_book, Peek { time: 60, room: room_at(104), reaction })
    == "5:15 Mrs Quill (104) {deed}"
  expect brief_line([104, 110].map(door => Peek { time: 60, room: room_at(door), reaction }))
    == "     Meanwhile, 104 {in_brief}, 110 {in_brief}."
}

test "guests share the last row only if more look out at once than there are rows" {
  peeks = [(40, 101), (80, 102), (80, 103), (80, 104)].map(((time, door)) => Peek {
    time,
    room: room_at(door),
    reaction: :rings_desk,
  })

  (rows, first, first_in_brief) =
    each((0, 4, 4), (1, 1, 1), (2, 1, 2), (3, 1, 4), (4, 0, 4), (5, 0, 4))
  expect fit(peeks, rows) == (peeks[first..first_in_brief], peeks[first_in_brief..])
}
