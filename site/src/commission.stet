// A commission is one portrait, the ship that will carry it, and the price that was agreed.
import ./face { Face, Feature, feature_count, top_level }
import ./portrait { Portrait }
import ./ship { Passenger, Ship }

// What a true likeness is worth, in crowns.
pub const retainer = 25

// The crowns that each touch of flattery adds.
pub type Rate = Int where 1 <= it <= 5

// A touch of the suitor's passion pays this many times the rate.
const passion_factor = 3

pub type Commission {
  pub readonly ship: Ship,
  pub readonly portrait: Portrait,
  pub readonly rate: Rate,
  pub readonly passion: Feature?,
}
  // The portrait is of the sitter who is aboard.
  claim @portrait.truth == @ship.sitter()

pub fn Commission.new(ship: Ship, ideal: Face, rate: Rate, passion: Feature? = none) -> Commission {
  claim result.ship == ship and result.rate == rate and result.passion == passion
  claim result.portrait.face == ship.sitter() and result.portrait.ideal == ideal
  claim result.portrait.painted_count == 0

  Commission { ship, portrait: Portrait(ship.sitter(), ideal), rate, passion }
}

pub fn Commission.rate_of(self, feature: Feature) -> Int {
  claim result == if feature == @passion { 3 * @rate } else { @rate }

  if feature == @passion { passion_factor * @rate } else { @rate }
}

// What the touches of one feature have added to the fee.
pub fn Commission.gain(self, feature: Feature) -> Int {
  @rate_of(feature) * @portrait.flattery_of(feature)
}

pub fn Commission.fee(self) -> Int { retainer + Feature.all.sum(feature => @gain(feature)) }

pub fn Commission.greeted(self) -> Passenger {
  claim result == @ship.passengers[@ship.closest(@portrait.face)]
  claim if @portrait.flattery() == 0 { result.role == :sitter }

  @ship.greeted(@portrait.face)
}

pub fn Commission.is_success(self) -> Bool {
  claim result == @ship.recognizes_sitter(@portrait.face)

  @greeted().role == :sitter
}

// Nobody pays for a wedding to the wrong person.
pub fn Commission.earnings(self) -> Int {
  claim result == if @ship.recognizes_sitter(@portrait.face) { @fee() } else { 0 }

  // A painter never owes money, and an honest one is always paid.
  claim result >= 0
  claim if @portrait.face == @ship.sitter() { result == retainer }

  // There is a top fee, so a purse can't overflow.
  claim result <= retainer + @rate * (feature_count - 1 + passion_factor) * top_level

  if @is_success() { @fee() } else { 0 }
}

pub fn Commission.touch(edit self) {
  claim is_touched_once(old self, self)
  claim @fee() == old @fee() + worth_of_a_touch(old self)

  @portrait.touch()
}

pub fn Commission.move_on(edit self) {
  claim has_moved_on(old self, self)

  @portrait.move_on()
}

// What the next touch adds to the fee.
pub spec fn worth_of_a_touch(commission: Commission) -> Int {
  if not commission.portrait.can_flatter() { return 0 }
  if commission.portrait.current() == commission.passion {
    3 * commission.rate
  } else {
    commission.rate
  }
}

// What has to stay the same as work goes on: the passengers, the terms, and all that is painted.
pub spec fn follows(earlier: Commission, later: Commission) -> Bool {
  later.ship == earlier.ship
    and later.rate == earlier.rate
    and later.passion == earlier.passion
    and later.portrait.ideal == earlier.portrait.ideal
    and later.portrait.painted_count >= earlier.portrait.painted_count
    and every feature: Feature {
      Int(feature) >= earlier.portrait.painted_count
        or later.portrait.face.level(feature) == earlier.portrait.face.level(feature)
    }
}

// The current feature has gone one step toward the suitor's taste, unless it was there already, and
// nothing else has changed.
pub spec fn is_touched_once(earlier: Commission, later: Commission) -> Bool {
  follows(earlier, later)
    and later.portrait.painted_count == earlier.portrait.painted_count
    and every feature: Feature {
      level = earlier.portrait.face.level(feature)
      step = (earlier.portrait.ideal.level(feature) - level).clamp(-1, 1)
      later.portrait.face.level(feature)
        == level + (if Int(feature) == earlier.portrait.painted_count { step } else { 0 })
    }
}

// One more feature is fixed, unless they all were already, and nothing else has changed.
pub spec fn has_moved_on(earlier: Commission, later: Commission) -> Bool {
  follows(earlier, later)
    and later.portrait.face == earlier.portrait.face
    and later.portrait.painted_count == min(earlier.portrait.painted_count + 1, feature_count)
}

// The portrait is a true likeness, and every feature is still to be painted.
pub spec fn is_unbegun(commission: Commission) -> Bool {
  commission.portrait.face == commission.ship.sitter() and commission.portrait.painted_count == 0
}
