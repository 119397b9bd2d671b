// Where each pair is. Shoes move only through this module.
import ./book { Pair }
import ./hotel { Room, room_count }

pub type Hand = left | right

// Mats and feet are known by their room.
pub type Place = mat(Room) | hand(Hand) | feet(Room)

// Has a place for each pair, by its owner's room, so a pair can't be lost or be in two places.
pub type Whereabouts { pub readonly places: List<Place> }
  claim @places.size == room_count
  // No mat, hand or feet hold two pairs.
  claim every a in 0..@places.size {
    every b in 0..a { @places[a] != @places[b] }
  }

// Leaves every pair one door along from its own.
pub fn Whereabouts.new() -> Whereabouts {
  claim result.is_muddled()

  Whereabouts { places: List.filled_by(room_count, owner => Place.mat((owner + 1) % room_count)) }
}

// Every pair is on the mat of someone other than its owner.
pub spec fn Whereabouts.is_muddled(self) -> Bool {
  every owner, place in @places { place is :mat(room) and room != owner }
}

pub fn Whereabouts.pair_at(self, place: Place) -> Pair? {
  claim if result is some(pair) { @places[pair.owner] == place } else { not @places.has(place) }

  Pair { owner: try @places.find(place) }
}

// Whatever is in each of these places goes to the other, and nothing else moves.
pub fn Whereabouts.exchange(edit self, one: Place, other: Place) {
  claim every owner, was in old @places {
    @places[owner] == if was == one { other } else if was == other { one } else { was }
  }

  @places =
    @places.map(place => if place == one { other } else if place == other { one } else { place })
}

// Exchanges the pairs on two mats, unless that would bring either of them home.
pub fn Whereabouts.muddle(edit self, one: Room, other: Room) {
  proved require @is_muddled()
  claim @is_muddled()

  if @places[one] != :mat(other) and @places[other] != :mat(one) {
    @exchange(:mat(one), :mat(other))
  }
}
