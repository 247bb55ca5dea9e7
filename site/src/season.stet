// A season is a game: five commissions, each painted, shipped and judged in turn.
import random
import ./casting { Cast }
import ./commission {
  Commission, Rate, follows, has_moved_on, has_same_terms, is_touched_once, is_unbegun,
  worth_of_a_touch,
}
import ./passion { is_most_threatened, most_threatened }
import ./ship { Role }

pub const commission_count = 5

// The same number always gives the same season, so that friends can compare purses.
pub type Seed = Int where 1 <= it <= 999_999

pub type Stage = dock | studio | voyage | wedding | gallery

pub type Season {
  pub readonly seed: Seed,
  pub readonly commissions: List<Commission>,
  pub readonly index: Int = 0,
  pub readonly stage: Stage = :studio,
}
  claim @commissions.size == commission_count and 0 <= @index < commission_count
  // The first commission has no dock. At the others, nothing is painted or paid until it's left.
  claim @stage != :dock or (@index > 0 and is_as_dealt(@commissions[@index]))
  // Only a finished portrait leaves the studio.
  claim @stage is :dock | :studio or @commissions[@index].portrait.is_finished()
  claim every earlier in 0..@index { @commissions[earlier].portrait.is_finished() }
  claim @stage != :gallery or @index == commission_count - 1
  // A commission that hasn't been reached is still a true likeness, and nobody in it has been paid.
  claim every later in @index + 1..commission_count { is_as_dealt(@commissions[later]) }
  // Flattering everything to the limit always weds the wrong person.
  claim every commission in @commissions {
    not commission.ship.recognizes_sitter(commission.portrait.ideal)
  }
  // Every suitor but the first has a passion, for the feature with the most ▲ marks as dealt.
  claim every i, commission in @commissions { (commission.passion is none) == (i == 0) }
  claim every work in @commissions {
    if work.passion is some(passion) {
      is_most_threatened(passion, work.dealt, work.portrait.ideal)
    }
  }
  // The marks on the passengers rely on this.
  claim every commission in @commissions { casting.is_extreme(commission.portrait.ideal) }
  // A painter never owes money.
  claim fees_paid(self) >= bribes_paid(self)
  // No method, even one that's added later, repaints a feature or changes the terms. Nor does any
  // change who sails, except at that ship's dock.
  claim every method { @seed == old @seed and keeps_the_past(old self, self) }
  claim every method { changes_only_the_easel(old self, self) }
  // None goes back a stage or skips one, and only a bribe at the dock takes money from the purse.
  claim every method { 0 <= stages_passed(self) - stages_passed(old self) <= 1 }
  claim every method { old @stage == :dock or @purse() >= old @purse() }

spec fn is_as_dealt(commission: Commission) -> Bool {
  is_unbegun(commission) and commission.ashore is none
}

spec fn keeps_the_past(earlier: Season, later: Season) -> Bool {
  every i in 0..commission_count {
    if i == earlier.index and earlier.stage == :dock {
      has_same_terms(earlier.commissions[i], later.commissions[i])
        and is_unbegun(later.commissions[i])
    } else {
      follows(earlier.commissions[i], later.commissions[i])
    }
  }
}

// Only the current commission can change, and only at the dock or in the studio.
spec fn changes_only_the_easel(earlier: Season, later: Season) -> Bool {
  every i in 0..commission_count {
    (i == earlier.index and earlier.stage is :dock | :studio)
      or later.commissions[i] == earlier.commissions[i]
  }
}

// Each commission has a dock, a studio, a voyage and a wedding, in that order, and the gallery
// comes last. A season starts with the first dock behind it.
spec fn stages_passed(season: Season) -> Int {
  4 * season.index + match season.stage {
    :dock => 0
    :studio => 1
    :voyage => 2
    :wedding => 3
    :gallery => 4
  }
}

spec fn weddings_held(season: Season) -> Int { (stages_passed(season) + 1) / 4 }

spec fn fees_paid(season: Season) -> Int {
  season.commissions[..weddings_held(season)].sum(commission => commission.earnings())
}

spec fn bribes_paid(season: Season) -> Int {
  season.commissions.sum(commission => commission.bribe_paid())
}

// The ships get more crowded as the pay gets better.
table others_aboard(number: Rate) -> List<Role> {
  1    => [:cousin, :cook]
  2    => [:cousin, :cook, :captain]
  3    => [:cousin, :cook, :chaplain, :jester]
  4    => [:cousin, :cook, :captain, :chaplain, :jester]
  else => [:cousin, :cook, :captain, :jester, :goat]
}

pub fn Season.new(seed: Seed) -> Season {
  claim result.seed == seed and result.index == 0 and result.stage == :studio
  claim result.purse() == 0
  claim every i, commission in result.commissions {
    commission.rate == i + 1 and casting.has_roles(commission.ship, others_aboard(commission.rate))
  }

  claim never panics
  claim every commission in result.commissions { is_unbegun(commission) }

  var rng = random.new(seed)
  var commissions = List<Commission>()
  for number in 1..=commission_count {
    Cast { ship, ideal } = casting.cast(edit rng, others_aboard(number))
    passion = if number == 1 { none } else { some(most_threatened(ship, ideal)) }
    commissions.push(Commission(ship, ideal, number, passion: passion))
  }

  Season { seed, commissions }
}

pub fn Season.commission(self) -> Commission { @commissions[@index] }
pub fn Season.is_last(self) -> Bool { @index == commission_count - 1 }

// A fee reaches the purse at the wedding, so the purse doesn't give the verdict away.
pub fn Season.purse(self) -> Int {
  claim result == fees_paid(self) - bribes_paid(self)
  claim result >= 0
  claim never panics

  judged_count = if @stage is :dock | :studio | :voyage { @index } else { @index + 1 }
  fees = @commissions[..judged_count].sum(commission => commission.earnings())
  fees - @commissions.sum(commission => commission.bribe_paid())
}

pub fn Season.can_afford_bribe(self) -> Bool { @purse() >= @commission().price() }

pub fn Season.can_bribe(self, role: Role) -> Bool {
  claim result
    == (@stage == :dock
      and @purse() >= 40 * @commission().rate
      and role != :sitter
      and @commission().ship.passengers.any(other => other.role == role)
      and not @commission().ship.without(role).recognizes_sitter(@commission().portrait.ideal))

  @stage == :dock and @can_afford_bribe() and @commission().can_buy(role)
}

// Pays this passenger to stay ashore and goes on to the studio, or else does nothing.
pub fn Season.bribe(edit self, role: Role) {
  claim if old @can_bribe(role) {
    @index == old @index
      and @stage == :studio
      and @commission().ashore == role
      and @purse() == old @purse() - 40 * @commission().rate
  } else {
    identical(self, old self)
  }

  if not @can_bribe(role) { return }
  @commissions[@index].bribe(role)
  @stage = :studio
}

pub fn Season.touch(edit self) {
  claim @index == old @index and @stage == old @stage and @purse() == old @purse()
  claim if @stage == :dock {
    identical(self, old self)
  } else {
    is_touched_once(old @commission(), @commission())
      and @commission().fee() == old @commission().fee() + worth_of_a_touch(old @commission())
  }

  if @stage != :dock { @commissions[@index].touch() }
}

pub fn Season.move_on(edit self) {
  claim @index == old @index and @stage == old @stage and @purse() == old @purse()
  claim if @stage == :dock {
    identical(self, old self)
  } else {
    has_moved_on(old @commission(), @commission())
  }

  if @stage != :dock { @commissions[@index].move_on() }
}

// Goes on to the next stage, but only from the one that is named, so asking twice does no harm.
pub fn Season.leave(edit self, stage: Stage) {
  spec is_ready = stage == :dock or old @commission().portrait.is_finished()
  spec may_leave = stage == old @stage and stage != :gallery and is_ready
  claim @commissions == old @commissions
  claim if may_leave {
    stages_passed(self) == stages_passed(old self) + 1
  } else {
    identical(self, old self)
  }

  // Each fee is paid once, as the ship comes in.
  claim @purse()
    == old @purse() + (if may_leave and stage == :voyage { @commission().earnings() } else { 0 })

  if stage != @stage { return }
  match stage {
    :dock => @stage = :studio
    :studio => if @commission().portrait.is_finished() { @stage = :voyage }
    :voyage => @stage = :wedding
    :wedding if @is_last() => @stage = :gallery
    :wedding => {
      @index += 1
      @stage = :dock
    }
    :gallery => {}
  }
}
