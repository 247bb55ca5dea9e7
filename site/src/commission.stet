// A commission is one portrait, the ship that will carry it, and the price that was agreed.
import ./face { Face, Feature, feature_count, top_level }
import ./portrait { Portrait }
import ./ship { Passenger, Role, Ship }

// What a true likeness is worth, in crowns.
pub const retainer = 25

// The crowns that each touch of flattery adds.
pub type Rate = Int where 1 <= it <= 5

// A touch of the suitor's passion pays this many times the rate.
const passion_factor = 3

// A bribe costs this many times the rate.
const price_factor = 40

pub type Commission {
  // Everyone who came to the dock, the one who was paid to stay there, and those who sail.
  pub readonly dealt: Ship,
  pub readonly ashore: Role? = none,
  pub readonly ship: Ship,
  pub readonly portrait: Portrait,
  pub readonly rate: Rate,
  pub readonly passion: Feature?,
}
  // The portrait is of the sitter who is aboard.
  claim @portrait.truth == @ship.sitter() and @portrait.truth == @dealt.sitter()
  // Everyone sails, apart from whoever was paid.
  claim if @ashore is some(role) {
    @ship.passengers == @dealt.passengers.filter(other => other.role != role)
  } else {
    @ship == @dealt
  }
  // Only someone who came to the dock is paid.
  claim @ashore is none
    or (@passion is not none and @dealt.passengers.any(it => it.role == @ashore))
  // Whoever stays ashore, flattering everything to the limit doesn't wed the sitter.
  claim @ashore is none or not @ship.recognizes_sitter(@portrait.ideal)

pub fn Commission.new(ship: Ship, ideal: Face, rate: Rate, passion: Feature? = none) -> Commission {
  claim result.ship == ship and result.rate == rate and result.passion == passion
  claim result.dealt == ship and result.ashore is none
  claim result.portrait.face == ship.sitter() and result.portrait.ideal == ideal
  claim result.portrait.painted_count == 0

  Commission { dealt: ship, ship, portrait: Portrait(ship.sitter(), ideal), rate, passion }
}

pub fn Commission.rate_of(self, feature: Feature) -> Int {
  claim result == if feature == @passion { 3 * @rate } else { @rate }

  if feature == @passion { passion_factor * @rate } else { @rate }
}

// What the touches of one feature have added to the fee.
pub fn Commission.gain(self, feature: Feature) -> Int {
  @rate_of(feature) * @portrait.flattery_of(feature)
}

pub fn Commission.fee(self) -> Int { retainer + Feature.all.sum(feature => @gain(feature)) }

pub fn Commission.greeted(self) -> Passenger {
  claim result == @ship.passengers[@ship.closest(@portrait.face)]
  claim if @portrait.flattery() == 0 { result.role == :sitter }

  @ship.greeted(@portrait.face)
}

pub fn Commission.is_success(self) -> Bool {
  claim result == @ship.recognizes_sitter(@portrait.face)

  @greeted().role == :sitter
}

// Nobody pays for a wedding to the wrong person.
pub fn Commission.earnings(self) -> Int {
  claim result == if @ship.recognizes_sitter(@portrait.face) { @fee() } else { 0 }

  // A painter never owes money, and an honest one is always paid.
  claim result >= 0
  claim if @portrait.face == @ship.sitter() { result == retainer }

  // There is a top fee, so a purse can't overflow.
  claim result <= retainer + @rate * (feature_count - 1 + passion_factor) * top_level

  if @is_success() { @fee() } else { 0 }
}

// Bribes come with passions, so the first commission has neither.
pub fn Commission.has_dock(self) -> Bool { @passion is not none }

pub fn Commission.price(self) -> Int {
  claim result == 40 * @rate

  price_factor * @rate
}

pub fn Commission.bribe_paid(self) -> Int {
  claim result == if @ashore is none { 0 } else { 40 * @rate }

  if @ashore is none { 0 } else { @price() }
}

pub fn Commission.profit(self) -> Int { @earnings() - @bribe_paid() }

// Without this passenger there would be nothing to dare, so no bribe is enough.
pub fn Commission.is_incorruptible(self, role: Role) -> Bool {
  role != :sitter and @dealt.without(role).recognizes_sitter(@portrait.ideal)
}

// Whether this passenger would take a bribe now. It's for the caller to find the money.
pub fn Commission.can_buy(self, role: Role) -> Bool {
  @has_dock()
    and @ashore is none
    and @portrait.painted_count == 0
    and @portrait.face == @portrait.truth
    and role != :sitter
    and @dealt.passengers.any(other => other.role == role)
    and not @is_incorruptible(role)
}

pub fn Commission.bribe(edit self, role: Role) {
  proved require @can_buy(role)
  claim @ashore == role
  claim identical(self, Commission { ..old self, ashore: @ashore, ship: @ship })

  @ship = @dealt.without(role)
  @ashore = role
}

// Whether the sitter is wed, but wouldn't have been with everyone aboard.
pub fn Commission.is_saved_by_bribe(self) -> Bool {
  // The wedding names whoever was paid as the one who would have been wed.
  claim if result { @ashore == @dealt.greeted(@portrait.face).role }

  @is_success() and not @dealt.recognizes_sitter(@portrait.face)
}

pub fn Commission.touch(edit self) {
  claim is_touched_once(old self, self)
  claim @fee() == old @fee() + worth_of_a_touch(old self)

  @portrait.touch()
}

pub fn Commission.move_on(edit self) {
  claim has_moved_on(old self, self)

  @portrait.move_on()
}

// What the next touch adds to the fee.
pub spec fn worth_of_a_touch(commission: Commission) -> Int {
  if not commission.portrait.can_flatter() { return 0 }
  if commission.portrait.current() == commission.passion {
    3 * commission.rate
  } else {
    commission.rate
  }
}

// All that a season's number decides.
pub spec fn has_same_terms(one: Commission, other: Commission) -> Bool {
  one.dealt == other.dealt
    and one.rate == other.rate
    and one.passion == other.passion
    and one.portrait.ideal == other.portrait.ideal
}

// What has to stay the same as work goes on: the passengers, the terms, and all that is painted.
pub spec fn follows(earlier: Commission, later: Commission) -> Bool {
  has_same_terms(earlier, later)
    and later.ship == earlier.ship
    and later.ashore == earlier.ashore
    and later.portrait.painted_count >= earlier.portrait.painted_count
    and every feature: Feature {
      Int(feature) >= earlier.portrait.painted_count
        or later.portrait.face.level(feature) == earlier.portrait.face.level(feature)
    }
}

// The current feature has gone one step toward the suitor's taste, unless it was there already, and
// nothing else has changed.
pub spec fn is_touched_once(earlier: Commission, later: Commission) -> Bool {
  follows(earlier, later)
    and later.portrait.painted_count == earlier.portrait.painted_count
    and every feature: Feature {
      level = earlier.portrait.face.level(feature)
      step = (earlier.portrait.ideal.level(feature) - level).clamp(-1, 1)
      later.portrait.face.level(feature)
        == level + (if Int(feature) == earlier.portrait.painted_count { step } else { 0 })
    }
}

// One more feature is fixed, unless they all were already, and nothing else has changed.
pub spec fn has_moved_on(earlier: Commission, later: Commission) -> Bool {
  follows(earlier, later)
    and later.portrait.face == earlier.portrait.face
    and later.portrait.painted_count == min(earlier.portrait.painted_count + 1, feature_count)
}

// The portrait is a true likeness, and every feature is still to be painted.
pub spec fn is_unbegun(commission: Commission) -> Bool {
  commission.portrait.face == commission.ship.sitter() and commission.portrait.painted_count == 0
}
