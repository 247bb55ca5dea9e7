// A commission is one portrait, the ship that will carry it, and the price that was agreed.
import ./face { Face, Feature }
import ./portrait { Portrait }
import ./ship { Passenger, Ship }

// What a true likeness is worth, in crowns.
pub const retainer = 25

// The crowns that each touch of flattery adds.
pub type Rate = Int where 1 <= it <= 5

pub type Commission {
  pub readonly ship: Ship,
  pub readonly portrait: Portrait,
  pub readonly rate: Rate,
}
  // The portrait is of the sitter who is aboard.
  claim @portrait.truth == @ship.sitter()

pub fn Commission.new(ship: Ship, ideal: Face, rate: Rate) -> Commission {
  claim result.ship == ship and result.rate == rate
  claim result.portrait.face == ship.sitter() and result.portrait.ideal == ideal
  claim result.portrait.painted_count == 0

  Commission { ship, portrait: Portrait(ship.sitter(), ideal), rate }
}

pub fn Commission.fee(self) -> Int { retainer + @rate * @portrait.flattery() }

pub fn Commission.greeted(self) -> Passenger {
  claim result == @ship.passengers[@ship.closest(@portrait.face)]
  claim if @portrait.flattery() == 0 { result.role == :sitter }

  @ship.greeted(@portrait.face)
}

pub fn Commission.is_success(self) -> Bool { @greeted().role == :sitter }

// Nobody pays for a wedding to the wrong person.
pub fn Commission.earnings(self) -> Int {
  claim result == if @ship.recognizes_sitter(@portrait.face) { @fee() } else { 0 }

  // A painter never owes money, and an honest one is always paid.
  claim result >= 0
  claim if @portrait.face == @ship.sitter() { result == retainer }

  if @is_success() { @fee() } else { 0 }
}

pub fn Commission.touch(edit self) {
  claim follows(old self, self) and @portrait.painted_count == old @portrait.painted_count
  claim @fee() == old @fee() + (if old @portrait.can_flatter() { @rate } else { 0 })

  @portrait.touch()
}

pub fn Commission.move_on(edit self) {
  claim follows(old self, self) and @portrait.face == old @portrait.face
  claim old @portrait.is_finished() or @portrait.painted_count == old @portrait.painted_count + 1

  @portrait.move_on()
}

// What has to stay the same as work goes on: the passengers, the terms, and all that is painted.
pub spec fn follows(earlier: Commission, later: Commission) -> Bool {
  later.ship == earlier.ship
    and later.rate == earlier.rate
    and later.portrait.ideal == earlier.portrait.ideal
    and later.portrait.painted_count >= earlier.portrait.painted_count
    and every feature: Feature {
      Int(feature) >= earlier.portrait.painted_count
        or later.portrait.face.level(feature) == earlier.portrait.face.level(feature)
    }
}
