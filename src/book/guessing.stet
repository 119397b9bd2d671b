// Whether what's written in the book is enough to find every pair's owner.
part of book

// Whether a reader would give these shoes to this guest, going only by what's written. They fit all
// three clues, or else the guest has no remark, they fit the other two, and nobody fits all three.
spec fn Book.points_to(self, guest: Guest, shoes: Shoes) -> Bool {
  if guest.has_remark {
    guest.clues.shoes() == shoes
  } else {
    Shoes { ..guest.clues.shoes(), mud: shoes.mud } == shoes
      and not any other in @guests { other.has_remark and other.clues.shoes() == shoes }
  }
}

// What's written leads from each pair to its owner, and to nobody else.
pub spec fn Book.names_every_owner(self) -> Bool {
  every owner in 0..room_count {
    every room in 0..room_count {
      @points_to(@guests[room], @guests[owner].clues.shoes()) == (room == owner)
    }
  }
}

// Whether these shoes agree with all the guest's clues but the remark.
fn Guest.fits_but_for_mud(self, shoes: Shoes) -> Bool {
  @clues.size == shoes.size
    and @clues.luggage.style == shoes.style
    and @clues.trade.wear == shoes.wear
}

// A guest with no remark can be told from one who has a remark, since that rules its writer in or
// out. But nothing tells apart two guests with none, if their shoes differ only in mud.
pub fn Book.needs_a_guess(self) -> Bool {
  claim result == not @names_every_owner()

  for room, guest in @guests {
    invariant every b in 0..room {
      every a in 0..b {
        @guests[a].has_remark
          or @guests[b].has_remark
          or not @guests[a].fits_but_for_mud(@guests[b].clues.shoes())
      }
    }

    if guest.has_remark { continue }
    for other in @guests[..room] {
      if not other.has_remark and other.fits_but_for_mud(guest.clues.shoes()) { return true }
    }
  }

  false
}
