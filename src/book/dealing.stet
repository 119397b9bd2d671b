// Deals the guests their names, clues and early calls.
part of book

import random { Rng }
import ../clues { Luggage, Remark, Trade }
import ../hotel { ticks_per_minute }
import ../shifts { Shift }
import ../shoes { Mud, Style, Wear }

const names: [Str; room_count] = [
  "Mrs Abernathy", "Mr Applegarth", "Miss Banerjee", "Mr Blenkinsop", "Mrs Bramble",
  "Mr Castellano", "Miss Chen", "Mr Crumb", "Mme Delacroix", "Mr Dimmock",
  "Miss Eccles", "Mr Farouk", "Mrs Fenwick", "Mr Gudgeon", "Miss Halloran",
  "Mr Hobday", "Mrs Ibsen", "Mr Jellicoe", "Miss Kowalski", "Mr Larkspur",
  "Mrs Lumley", "Mr MacTavish", "Miss Marchant", "Mr Nakamura", "Mrs Nettle",
  "Mr Okafor", "Miss Pargeter", "Mr Pettifer", "Mrs Quill", "Mr Rasmussen",
  "Miss Rook", "Mr Snodgrass", "Mrs Thimble", "Mr Tuckwell", "Miss Umber",
  "Mr Valdez", "Mrs Winterton", "Mr Wren", "Miss Yardley", "Mr Zielinski",
]

// The unused clues for one page. They cover just two styles, two kinds of wear and two of mud, so
// that the guests on a page are easy to mix up.
type Deck { size: ShoeSize, luggage: List<Luggage>, trades: List<Trade>, remarks: List<Remark> }

fn Deck.new(size: ShoeSize, edit rng: Rng) -> Deck {
  styles = rng.sample(Style.all, 2)
  wears = rng.sample(Wear.all, 2)
  muds = rng.sample(Mud.all, 2)
  Deck {
    size,
    luggage: Luggage.all.filter(luggage => styles.has(luggage.style)),
    trades: Trade.all.filter(trade => wears.has(trade.wear)),
    remarks: Remark.all.filter(remark => muds.has(remark.mud)),
  }
}

// Of a deck's eight possible pairs, four have any one trait, and each trait has four wordings. So
// there are always clues left for a pair that hasn't been dealt.
fn Deck.deal(edit self, others: [Guest], edit rng: Rng) -> Clues {
  claim every other in others { other.clues.shoes() != result.shoes() }
  claim result.size == @size and @size == old @size

  loop {
    dealt = Clues {
      size: @size,
      luggage: rng.choice(@luggage) else panic("a page used up its luggage"),
      trade: rng.choice(@trades) else panic("a page used up its trades"),
      remark: rng.choice(@remarks) else panic("a page used up its remarks"),
    }

    if others.any(other => other.clues.shoes() == dealt.shoes()) { continue }

    @luggage.retain(luggage => luggage != dealt.luggage)
    @trades.retain(trade => trade != dealt.trade)
    @remarks.retain(remark => remark != dealt.remark)
    return dealt
  }
}

// The call of the guest who is this far down the order of rising.
fn early_call(shift: Shift, rank: Size) -> EarlyCall? {
  EarlyCall {
    time: (try shift.call_minute(rank)) * ticks_per_minute,
    has_train: shift.has_train(rank),
  }
}

fn shuffled_rooms(edit rng: Rng) -> List<Int> {
  claim is_permutation(result, range_list(0, room_count))

  var rooms = List.filled_by(room_count, room => room)
  rng.shuffle(edit rooms)
  rooms
}

// Every guest has a remark, but for those with a train on the rush shift, who have none.
pub spec fn Book.has_remarks_for(self, shift: Shift) -> Bool {
  every guest in @guests {
    guest.has_remark != (shift is :rush and guest.call is some(call) and call.has_train)
  }
}

pub fn Book.new(shift: Shift, edit rng: Rng) -> Book {
  claim result.has_remarks_for(shift)

  var decks = List<Deck>(), guests = List<Guest>()
  for size in smallest_size..=largest_size { decks.push(Deck.new(size, edit rng)) }

  name_ranks = shuffled_rooms(edit rng)
  size_ranks = shuffled_rooms(edit rng)
  rising_ranks = shuffled_rooms(edit rng)
  prove every size in smallest_size..=largest_size {
    size_ranks.count(rank => size_at(rank) == size) == guests_per_page
  } by {
    ranks_fill_page(size_ranks, size)
  }

  for room in 0..room_count {
    invariant decks.size == page_count
      and every page, deck in decks { deck.size == smallest_size + page }
    invariant every size in smallest_size..=largest_size {
      guests.count(guest => guest.clues.size == size)
        == size_ranks[..room].count(rank => size_at(rank) == size)
    }

    dealt = decks[size_ranks[room] / guests_per_page].deal(guests, edit rng)
    call = early_call(shift, rising_ranks[room])
    guests.push(Guest {
      name: names[name_ranks[room]],
      clues: dealt,
      call,
      has_remark: shift.has_time_to_write(call is some(early) and early.has_train),
    })
  }

  Book { guests }
}
