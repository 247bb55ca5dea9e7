// Who is aboard, and which of them a suitor takes for the person in a picture.
import ./face { Face, doubts }

pub type Role = sitter | cousin | cook | captain | chaplain | jester | goat
pub data Passenger { key role: Role, face: Face }

// The sitter comes first in the list of passengers.
pub const sitter_place = 0

pub type Ship { pub readonly passengers: List<Passenger> }
  claim @passengers.size >= 1 and @passengers[sitter_place].role == :sitter
  // The sitter has no double aboard, so a true likeness never depends on a tie.
  claim every place in 1..@passengers.size {
    @passengers[place].face != @passengers[sitter_place].face
  }
  // The page tells passengers apart by role, so no two share one.
  claim every later in 0..@passengers.size {
    every earlier in 0..later { @passengers[earlier].role != @passengers[later].role }
  }

pub fn Ship.new(sitter: Face) -> Ship {
  claim result.passengers == [Passenger { role: :sitter, face: sitter }]

  Ship { passengers: [Passenger { role: :sitter, face: sitter }] }
}

pub fn Ship.sitter(self) -> Face { @passengers[sitter_place].face }

// Turns away the sitter's double, or someone whose role is taken, and then returns false.
pub fn Ship.board(edit self, passenger: Passenger) -> Bool {
  spec is_role_free = every other in old @passengers { other.role != passenger.role }
  claim result == (is_role_free and passenger.face != old @sitter())
  claim if result {
    @passengers == old @passengers + [passenger]
  } else {
    identical(self, old self)
  }

  if passenger.face == @sitter() { return false }
  if @passengers.any(other => other.role == passenger.role) { return false }
  @passengers.push(passenger)
  true
}

// The same ship, with this passenger left ashore.
pub fn Ship.without(self, role: Role) -> Ship {
  proved require role != :sitter
  claim result.passengers == @passengers.filter(other => other.role != role)
  claim result.sitter() == @sitter()

  Ship { passengers: @passengers.filter(other => other.role != role) }
}

// The place of the passenger who is closest to the picture. A tie goes to whoever is listed first,
// so the sitter has the benefit of the doubt.
pub fn Ship.closest(self, picture: Face) -> Int {
  claim 0 <= result < @passengers.size
  claim every other in @passengers {
    doubts(picture, @passengers[result].face) <= doubts(picture, other.face)
  }

  claim every earlier in 0..result {
    doubts(picture, @passengers[result].face) < doubts(picture, @passengers[earlier].face)
  }

  var best = sitter_place
  for place, passenger in @passengers {
    if doubts(picture, passenger.face) < doubts(picture, @passengers[best].face) { best = place }
  }

  best
}

pub fn Ship.greeted(self, picture: Face) -> Passenger {
  // Looking for the greeted role finds the closest passenger, and nobody else.
  claim every place, other in @passengers {
    (other.role == result.role) == (place == @closest(picture))
  }

  @passengers[@closest(picture)]
}

pub fn Ship.recognizes_sitter(self, picture: Face) -> Bool {
  // The sitter is never passed over for someone who looks no more like the picture.
  claim result
    == every other in @passengers { doubts(picture, @sitter()) <= doubts(picture, other.face) }
  claim if picture == @sitter() { result }

  @greeted(picture).role == :sitter
}
