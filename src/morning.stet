// One morning, from five o'clock to the gong. Time passes only when the porter does something.
import random { Rng }
import ./book { Book, Pair }
import ./hotel { Direction, Room, Spot, Time, gong_time, hand_ticks, room_count }
import ./peek { Peek }
import ./shifts { Shift }
import ./whereabouts { Hand, Place, Whereabouts }

const foot_of_main_stairs = Spot { floor: 0, position: 6 }
const muddling_exchanges = 400

pub type Morning {
  pub readonly book: Book,
  pub readonly pairs: Whereabouts,
  pub readonly porter: Spot = foot_of_main_stairs,
  pub readonly now: Time = 0,
  pub readonly peeks: List<Peek> = [],
  // When the last use of a hand that moved a pair ended.
  pub readonly done_at: Time = 0,
}
  // Nobody is wearing a pair of the wrong size or style.
  claim every owner in 0..room_count {
    if @pairs.places[owner] is :feet(wearer) { @book.accepts(wearer, Pair { owner }) }
  }
  // Nobody has looked out but the guests who were due and still in, and each of those has.
  claim every seen in @peeks {
    0 < seen.time <= @now and should_peek(@book, @peeks, seen.room, seen.time)
  }
  claim every room in 0..room_count {
    every time in 1..=@now {
      if should_peek(@book, @peeks, room, time) { has_peeked(@peeks, room, time) }
    }
  }
  // The peeks are in order, and none is there twice.
  claim every b in 0..@peeks.size {
    every a in 0..b { @peeks[a].is_before(@peeks[b]) }
  }
  // Each guest reacted by the rules to what they found.
  claim every seen in @peeks {
    seen.reaction == peek.reaction(@book, seen.room, seen.found(), seen.time)
  }
  // A pair is on a guest's feet just when that guest was seen to walk off in it.
  claim every seen in @peeks {
    if seen.reaction is :wears(pair) { @pairs.places[pair.owner] == :feet(seen.room) }
  }
  claim every owner, place in @pairs.places {
    if place is :feet(wearer) {
      any seen in @peeks {
        seen.room == wearer and seen.reaction == :wears(Pair { owner })
      }
    }
  }
  // A pair that's worn stays on the same feet.
  claim every method {
    every owner, was in (old @pairs).places {
      if was is :feet(_) { @pairs.places[owner] == was }
    }
  }
  // No peek is lost or rewritten, the guests stay the same, and the clock never goes back.
  claim every method {
    (old @peeks).is_prefix_of(@peeks) and @book == old @book and @now >= old @now
  }
  // Walking and waiting don't change when he was done.
  claim every method except [use_hand] { @done_at == old @done_at }
  // Nothing happens after the gong.
  claim every pub method {
    if old @now == gong_time { self == old self }
  }

spec fn should_peek(guest_book: Book, peeks: [Peek], room: Room, time: Int) -> Bool {
  peek.is_due(guest_book.guests[room], time) and not any seen in peeks {
    seen.room == room and seen.time < time and seen.reaction is :wears(_)
  }
}

spec fn has_peeked(peeks: [Peek], room: Room, time: Int) -> Bool {
  any seen in peeks { seen.room == room and seen.time == time }
}

// The porter left the pairs in these places at `since`, and only guests have acted after that. Each
// found just what he left on their mat, and no pair has moved but from a mat to that guest's feet.
spec fn Morning.follows_from(self, left: [Place], since: Time) -> Bool {
  left.size == room_count and every owner, was in left {
    (@pairs.places[owner] == was or (was is :mat(room) and @pairs.places[owner] == :feet(room)))
      and every seen in @peeks {
        if seen.time > since { (seen.found() == Pair { owner }) == (was == :mat(seen.room)) }
      }
  }
}

pub fn Morning.new(seed: i128, shift: Shift) -> Morning {
  claim result.pairs.is_muddled()
  claim result.now == 0 and result.peeks.is_empty()
  claim result.book.has_remarks_for(shift)

  var rng = random.new(seed)
  guest_book = Book.new(shift, edit rng)
  Morning { pairs: muddled_pairs(guest_book, edit rng), book: guest_book }
}

fn muddled_pairs(guest_book: Book, edit rng: Rng) -> Whereabouts {
  claim result.is_muddled()

  var pairs = Whereabouts.new()
  for _ in 0..muddling_exchanges { pairs.muddle(rng.below(room_count), rng.below(room_count)) }

  // Chance alone would seldom leave an early riser a plausible pair, so try to for every third.
  for rank, (room, _) in guest_book.calls() {
    if rank % 3 == 2
        and lookalike(guest_book, room) is some(pair)
        and pairs.places[pair.owner] is :mat(other) {
      pairs.muddle(room, other)
    }
  }

  pairs
}

// Someone else's pair that this room's guest would accept.
fn lookalike(guest_book: Book, room: Room) -> Pair? {
  for owner in 0..room_count {
    if owner != room and guest_book.accepts(room, Pair { owner }) { return Pair { owner } }
  }

  none
}

pub fn Morning.is_over(self) -> Bool { @now == gong_time }

// By the gong, a guest has either left in some shoes or has just complained, and never both.
pub proof fn shod_or_complaining(today: Morning, room: Room) {
  require today.now == gong_time
  claim today.pairs.places.has(:feet(room)) != any seen in today.peeks {
    seen.room == room and seen.time == gong_time and seen.reaction is :rings_desk | :complains(_)
  }

  if not today.pairs.places.has(:feet(room)) {
    prove should_peek(today.book, today.peeks, room, gong_time)
  }
}

// Returns none once the guest has left.
pub fn Morning.next_peek(self, room: Room) -> Time? {
  claim result
    == if @pairs.places.has(:feet(room)) { none } else { peek.next_time(@book.guests[room], @now) }

  peek_after(@book, @pairs, room, @now)
}

fn peek_after(guest_book: Book, pairs: Whereabouts, room: Room, now: Time) -> Time? {
  if pairs.pair_at(:feet(room)) is not none { return none }
  peek.next_time(guest_book.guests[room], now)
}

// Walking into a wall takes no time.
pub fn Morning.walk(edit self, direction: Direction) {
  // The porter takes one step and moves no shoes. A flight up takes twice as long as any other.
  claim if old @now < gong_time and (old @porter).neighbor(direction) is some(next) {
    @porter == next
      and @now == min(old @now + if direction is :up { 2 } else { 1 }, gong_time)
      and @follows_from((old @pairs).places, old @now)
  } else {
    self == old self
  }

  if @is_over() { return }
  @porter = @porter.neighbor(direction) else return
  @wait(direction.ticks)
}

// Puts down what this hand holds, and picks up what was on the mat. If that moves nothing, it takes
// no time.
pub fn Morning.use_hand(edit self, hand: Hand) {
  claim @porter == old @porter

  // Pairs pass only between this hand and the mat where he stands.
  claim if old @now < gong_time
      and @porter.room() is some(room)
      and ((old @pairs).places.has(:hand(hand)) or (old @pairs).places.has(:mat(room))) {
    @now == old @now + 1
      and @done_at == @now
      and @follows_from(traded((old @pairs).places, hand, room), old @now)
  } else {
    self == old self
  }

  room = @porter.room() else return
  if @is_over() or (@pairs.pair_at(:hand(hand)) is none and @pairs.pair_at(:mat(room)) is none) {
    return
  }

  @pairs.exchange(:hand(hand), :mat(room))
  @wait(hand_ticks)
  @done_at = @now
}

spec fn traded(places: [Place], hand: Hand, room: Room) -> [Place] {
  places.map(place => {
    if place == :hand(hand) {
      :mat(room)
    } else if place == :mat(room) {
      :hand(hand)
    } else {
      place
    }
  })
}

// Lets time pass, as far as the gong.
pub fn Morning.wait(edit self, ticks: Size) {
  claim @now == min(old @now + ticks, gong_time) and @porter == old @porter
  claim @follows_from((old @pairs).places, old @now)

  for _ in 0..ticks {
    if @is_over() { return }
    @tick()
  }
}

// A Morning's claims don't hold partway through a tick, so its helpers get only some fields.
fn Morning.tick(edit self) {
  proved require @now < gong_time
  claim @now == old @now + 1 and @porter == old @porter
  claim @follows_from((old @pairs).places, old @now)

  soon = @now + 1
  for room in 0..room_count {
    invariant (old @peeks).is_prefix_of(@peeks)

    // Only the guests before this one have had their turn.
    invariant every seen in @peeks {
      0 < seen.time and (seen.time < soon or (seen.time == soon and seen.room < room))
    }

    // Each of those who was due has looked out.
    invariant every done in 0..room {
      if should_peek(@book, @peeks, done, soon) { has_peeked(@peeks, done, soon) }
    }

    // The peeks so far still say who is wearing what.
    invariant every seen in @peeks {
      if seen.reaction is :wears(pair) { @pairs.places[pair.owner] == :feet(seen.room) }
    }

    invariant every owner, place in @pairs.places {
      if place is :feet(wearer) {
        any seen in @peeks {
          seen.room == wearer and seen.reaction == :wears(Pair { owner })
        }
      }
    }

    if peek_after(@book, @pairs, room, @now) == soon {
      @peeks.push(open_door(@book, edit @pairs, room, soon))
    }
  }

  @now = soon
}

fn open_door(guest_book: Book, edit pairs: Whereabouts, room: Room, time: Time) -> Peek {
  proved require pairs.pair_at(:feet(room)) is none

  claim result.room == room and result.time == time

  // A guest judges the pair that's really on their mat.
  claim result.reaction == peek.reaction(guest_book, room, (old pairs).pair_at(:mat(room)), time)

  // A guest who walks off takes the pair, and any other leaves it where it was.
  claim every owner in 0..room_count {
    (pairs.places[owner] == :feet(room)) == (result.reaction == :wears(Pair { owner }))
  }

  // A guest can only move the pair on their own mat, and only to their own feet.
  claim every owner, was in (old pairs).places {
    pairs.places[owner] == was or (was == :mat(room) and pairs.places[owner] == :feet(room))
  }

  reaction = peek.reaction(guest_book, room, pairs.pair_at(:mat(room)), time)
  if reaction is :wears(_) { pairs.exchange(:mat(room), :feet(room)) }
  Peek { time, room, reaction }
}
