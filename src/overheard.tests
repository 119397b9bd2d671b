import ./morning { Morning }

test "each reaction has its own words" {
  guest_book = Morning.new(1, :usual).book
  (own, other) = (Pair { owner: 3 }, Pair { owner: 9 })
  (reaction, deed, in_brief) = each(
    (Reaction.rings_desk, "rings the desk: \"My mat is empty!\"", "rings"),
    (:approves(own), "nods at the size 10 bed slippers, and goes to dress.", "nods"),
    (:wears(own), "walks off in the size 10 bed slippers.", "walks off"),
    (:grumbles(other), "grumbles: \"Mine are size 10 bed slippers.\"", "grumbles"),
    (:complains(other), "complains of a stranger's size 11 dancing shoes.", "complains"),
  )
  expect peek_line(guest_book, Peek { time: 60, room: 3, reaction })
    == "5:15 Mrs Quill (104) {deed}"
  expect brief_line([3, 9].map(room => Peek { time: 60, room, reaction }))
    == "     Meanwhile, 104 {in_brief}, 110 {in_brief}."
}

test "guests share the last row only if more look out at once than there are rows" {
  peeks = [(40, 0), (80, 1), (80, 2), (80, 3)].map(((time, room)) => Peek {
    time,
    room,
    reaction: :rings_desk,
  })

  (rows, first, first_in_brief) =
    each((0, 4, 4), (1, 1, 1), (2, 1, 2), (3, 1, 4), (4, 0, 4), (5, 0, 4))
  expect fit(peeks, rows) == (peeks[first..first_in_brief], peeks[first_in_brief..])
}
