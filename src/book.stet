// The guest book: who sleeps in each room, and when they get up.
import random { Rng }
import ./clues { Clues, Luggage, Remark, Trade }
import ./hotel { Room, Time, door_number, room_count, ticks_per_minute }
import ./shifts { Shift }
import ./shoes { Mud, ShoeSize, Shoes, Style, Wear, largest_size, smallest_size }

// The book has a page for each shoe size.
const page_count = largest_size - smallest_size + 1
pub const guests_per_page = room_count / page_count

const names: [Str; room_count] = [
  "Mrs Abernathy", "Mr Applegarth", "Miss Banerjee", "Mr Blenkinsop", "Mrs Bramble",
  "Mr Castellano", "Miss Chen", "Mr Crumb", "Mme Delacroix", "Mr Dimmock",
  "Miss Eccles", "Mr Farouk", "Mrs Fenwick", "Mr Gudgeon", "Miss Halloran",
  "Mr Hobday", "Mrs Ibsen", "Mr Jellicoe", "Miss Kowalski", "Mr Larkspur",
  "Mrs Lumley", "Mr MacTavish", "Miss Marchant", "Mr Nakamura", "Mrs Nettle",
  "Mr Okafor", "Miss Pargeter", "Mr Pettifer", "Mrs Quill", "Mr Rasmussen",
  "Miss Rook", "Mr Snodgrass", "Mrs Thimble", "Mr Tuckwell", "Miss Umber",
  "Mr Valdez", "Mrs Winterton", "Mr Wren", "Miss Yardley", "Mr Zielinski",
]

// A pair is known by its owner's room, which gives every pair exactly one owner.
pub data Pair { owner: Room }

pub data EarlyCall { time: Time, has_train: Bool }

// A guest with no early call sleeps until the breakfast gong. Without `has_remark`, the remark
// among their clues still gives their shoes its mud, but was never written in the book.
pub data Guest { name: Text, clues: Clues, call: EarlyCall?, has_remark: Bool }

// Whether these shoes agree with all the guest's clues but the remark.
fn Guest.fits_but_for_mud(self, shoes: Shoes) -> Bool {
  @clues.size == shoes.size
    and @clues.luggage.style == shoes.style
    and @clues.trade.wear == shoes.wear
}

pub type Book { pub readonly guests: List<Guest> }
  claim @guests.size == room_count
  // No two guests' clues describe the same shoes, counting any remarks that weren't written.
  claim every a in 0..@guests.size {
    every b in 0..a { @guests[a].clues.shoes() != @guests[b].clues.shoes() }
  }
  // Every page is full.
  claim every size in smallest_size..=largest_size {
    @guests.count(guest => guest.clues.size == size) == guests_per_page
  }
  // Every early call is made, since none is at five o'clock sharp, before the clock has moved.
  claim every guest in @guests {
    if guest.call is some(call) { call.time > 0 }
  }

// The unused clues for one page. They cover just two styles, two kinds of wear and two of mud, so
// that the guests on a page are easy to mix up.
type Deck { size: ShoeSize, luggage: List<Luggage>, trades: List<Trade>, remarks: List<Remark> }

fn Deck.new(size: ShoeSize, edit rng: Rng) -> Deck {
  styles = rng.sample(Style.all, 2)
  wears = rng.sample(Wear.all, 2)
  muds = rng.sample(Mud.all, 2)
  Deck {
    size,
    luggage: Luggage.all.filter(luggage => styles.has(luggage.style)),
    trades: Trade.all.filter(trade => wears.has(trade.wear)),
    remarks: Remark.all.filter(remark => muds.has(remark.mud)),
  }
}

// Of a deck's eight possible pairs, four have any one trait, and each trait has four wordings. So
// there are always clues left for a pair that hasn't been dealt.
fn Deck.deal(edit self, others: [Guest], edit rng: Rng) -> Clues {
  claim every other in others { other.clues.shoes() != result.shoes() }
  claim result.size == @size and @size == old @size

  loop {
    dealt = Clues {
      size: @size,
      luggage: rng.choice(@luggage) else panic("a page used up its luggage"),
      trade: rng.choice(@trades) else panic("a page used up its trades"),
      remark: rng.choice(@remarks) else panic("a page used up its remarks"),
    }

    if others.any(other => other.clues.shoes() == dealt.shoes()) { continue }

    @luggage.retain(luggage => luggage != dealt.luggage)
    @trades.retain(trade => trade != dealt.trade)
    @remarks.retain(remark => remark != dealt.remark)
    return dealt
  }
}

// The call of the guest who is this far down the order of rising.
fn early_call(shift: Shift, rank: Size) -> EarlyCall? {
  EarlyCall {
    time: (try shift.call_minute(rank)) * ticks_per_minute,
    has_train: shift.has_train(rank),
  }
}

fn shuffled_rooms(edit rng: Rng) -> List<Int> {
  claim is_permutation(result, range_list(0, room_count))

  var rooms = List.filled_by(room_count, room => room)
  rng.shuffle(edit rooms)
  rooms
}

// The shoe size of the guest who is this far down the order of sizes.
spec fn size_at(rank: Int) -> Int { smallest_size + rank / guests_per_page }

proof fn ranks_fill_page(ranks: [Int], size: ShoeSize) {
  require is_permutation(ranks, range_list(0, room_count))
  claim ranks.count(rank => size_at(rank) == size) == guests_per_page

  ranks_in_order(room_count, size)
}

proof fn ranks_in_order(end: Size, size: ShoeSize) {
  claim range_list(0, end).count(rank => size_at(rank) == size)
    == (end - (size - smallest_size) * guests_per_page).clamp(0, guests_per_page)

  if end > 0 { ranks_in_order(end - 1, size) }
}

// Every guest has a remark, but for those with a train on the rush shift, who have none.
pub spec fn Book.has_remarks_for(self, shift: Shift) -> Bool {
  every guest in @guests {
    guest.has_remark != (shift is :rush and guest.call is some(call) and call.has_train)
  }
}

pub fn Book.new(shift: Shift, edit rng: Rng) -> Book {
  claim result.has_remarks_for(shift)

  var decks = List<Deck>(), guests = List<Guest>()
  for size in smallest_size..=largest_size { decks.push(Deck.new(size, edit rng)) }

  name_ranks = shuffled_rooms(edit rng)
  size_ranks = shuffled_rooms(edit rng)
  rising_ranks = shuffled_rooms(edit rng)
  prove every size in smallest_size..=largest_size {
    size_ranks.count(rank => size_at(rank) == size) == guests_per_page
  } by {
    ranks_fill_page(size_ranks, size)
  }

  for room in 0..room_count {
    invariant decks.size == page_count
      and every page, deck in decks { deck.size == smallest_size + page }
    invariant every size in smallest_size..=largest_size {
      guests.count(guest => guest.clues.size == size)
        == size_ranks[..room].count(rank => size_at(rank) == size)
    }

    dealt = decks[size_ranks[room] / guests_per_page].deal(guests, edit rng)
    call = early_call(shift, rising_ranks[room])
    guests.push(Guest {
      name: names[name_ranks[room]],
      clues: dealt,
      call,
      has_remark: shift.has_time_to_write(call is some(early) and early.has_train),
    })
  }

  Book { guests }
}

pub fn Book.shoes(self, pair: Pair) -> Shoes {
  // The clues of the owner match this pair, and nobody else's do.
  claim every room, guest in @guests { (guest.clues.shoes() == result) == (room == pair.owner) }

  @guests[pair.owner].clues.shoes()
}

// Whether a reader would give these shoes to this guest, going only by what's written. They fit all
// three clues, or else the guest has no remark, they fit the other two, and nobody fits all three.
spec fn Book.points_to(self, guest: Guest, shoes: Shoes) -> Bool {
  if guest.has_remark {
    guest.clues.shoes() == shoes
  } else {
    Shoes { ..guest.clues.shoes(), mud: shoes.mud } == shoes
      and not any other in @guests { other.has_remark and other.clues.shoes() == shoes }
  }
}

// What's written leads from each pair to its owner, and to nobody else.
pub spec fn Book.names_every_owner(self) -> Bool {
  every owner in 0..room_count {
    every room in 0..room_count {
      @points_to(@guests[room], @guests[owner].clues.shoes()) == (room == owner)
    }
  }
}

// A guest with no remark can be told from one who has a remark, since that rules its writer in or
// out. But nothing tells apart two guests with none, if their shoes differ only in mud.
pub fn Book.needs_a_guess(self) -> Bool {
  claim result == not @names_every_owner()

  for room, guest in @guests {
    invariant every b in 0..room {
      every a in 0..b {
        @guests[a].has_remark
          or @guests[b].has_remark
          or not @guests[a].fits_but_for_mud(@guests[b].clues.shoes())
      }
    }

    if guest.has_remark { continue }
    for other in @guests[..room] {
      if not other.has_remark and other.fits_but_for_mud(guest.clues.shoes()) { return true }
    }
  }

  false
}

// Whether the guest in this room would take this pair for their own.
pub fn Book.accepts(self, room: Room, pair: Pair) -> Bool {
  claim if pair.owner == room { result }

  @shoes(pair).passes_for(@guests[room].clues.shoes())
}

pub fn Book.guest_label(self, room: Room) -> Text { "{@guests[room].name} ({door_number(room)})" }

pub fn Book.rooms_where(self, is_wanted: fn(Guest) -> Bool) -> List<Room> {
  claim result.size == @guests.count(is_wanted)

  var rooms = List<Room>()
  for room in 0..room_count {
    if is_wanted(@guests[room]) { rooms.push(room) }
  }

  rooms
}

pub fn Book.page(self, size: ShoeSize) -> List<Room> {
  claim result.size == guests_per_page

  @rooms_where(guest => guest.clues.size == size)
}

// The early risers, earliest first.
pub fn Book.calls(self) -> List<(Room, EarlyCall)> {
  var calls = List<(Room, EarlyCall)>()
  for room in 0..room_count {
    if @guests[room].call is some(call) { calls.push((room, call)) }
  }

  calls.sorted_by(((_, call)) => call.time)
}
