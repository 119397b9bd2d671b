// What guests are heard to do when they look out. It's shown during play, so it mustn't give away
// whose pair a guest has accepted. The manager's list words its complaints the same way.
import ./book { Book, Pair }
import ./hotel { clock_face, door_number }
import ./peek { Peek, Reaction }

// Chooses the latest peeks for this many rows. Returns those that get a row each, and those that
// share the last row because more guests looked out at once than there are rows.
pub fn fit(peeks: [Peek], rows: Size) -> ([Peek], [Peek]) {
  at_once = peeks.last_items(peeks.count(seen => seen.time == peeks.last()?.time))
  if 0 < rows < at_once.size {
    (at_once[..rows - 1], at_once[rows - 1..])
  } else {
    (peeks.last_items(rows), [])
  }
}

pub fn peek_line(guest_book: Book, seen: Peek) -> Text {
  own = guest_book.guests[seen.room].clues.shoes().at_a_glance()
  deed: Text = match seen.reaction {
    :rings_desk => "rings the desk: \"My mat is empty!\""
    :approves(_) => "nods at the {own}, and goes to dress."
    :wears(_) => "walks off in the {own}."
    :grumbles(_) => "grumbles: \"Mine are {own}.\""
    :complains(pair) => "complains of a stranger's {guest_book.shoes(pair).at_a_glance()}."
  }

  "{clock_face(seen.time)} {guest_book.guest_label(seen.room)} {deed}"
}

table brief_deed(reaction: Reaction) -> Str {
  :rings_desk   => "rings"
  :approves(_)  => "nods"
  :wears(_)     => "walks off"
  :grumbles(_)  => "grumbles"
  :complains(_) => "complains"
}

// For guests who looked out at the same time as the one on the line above. It leaves the clock's
// place blank, so that it lines up with that guest's name.
pub fn brief_line(peeks: [Peek]) -> Text {
  no_clock = " ".repeat(clock_face(0).size)
  deeds = peeks.map(seen => "{door_number(seen.room)} {brief_deed(seen.reaction)}")
  "{no_clock} Meanwhile, {deeds.join(", ")}."
}

// What's overheard of a guest who accepts a pair is the same whichever pair that is.
pub proof fn owner_is_not_overheard(guest_book: Book, seen: Peek, one: Pair, other: Pair) {
  claim peek_line(guest_book, Peek { ..seen, reaction: :approves(one) })
    == peek_line(guest_book, Peek { ..seen, reaction: :approves(other) })
  claim peek_line(guest_book, Peek { ..seen, reaction: :wears(one) })
    == peek_line(guest_book, Peek { ..seen, reaction: :wears(other) })
}
