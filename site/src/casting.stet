// Makes up a sitter, a suitor's taste, and passengers who make flattery a risk.
import random { Rng }
import ./face { Face, Feature, Level, top_level }
import ./ship { Passenger, Role, Ship }

// The sitter is ordinary, and a little on the wrong side of the suitor's taste in everything.
const sitter_low = 32
const sitter_high = 44

// Somebody sails with the sitter, and no role is given twice.
spec fn can_sail_together(roles: [Role]) -> Bool {
  1 <= roles.size <= 6 and every later in 0..roles.size {
    roles[later] != :sitter and every earlier in 0..later { roles[earlier] != roles[later] }
  }
}

// These follow the sitter aboard, and none is missing.
pub spec fn has_roles(ship: Ship, roles: [Role]) -> Bool {
  ship.passengers.size == roles.size + 1
    and every i, role in roles { ship.passengers[i + 1].role == role }
}

pub spec fn is_extreme(ideal: Face) -> Bool {
  every feature: Feature {
    ideal.level(feature) == 0 or ideal.level(feature) == top_level
  }
}

spec fn is_ordinary(sitter: Face, ideal: Face) -> Bool {
  every feature: Feature { sitter_low <= appeal(sitter, ideal, feature) <= sitter_high }
}

pub data Cast { ship: Ship, ideal: Face }

pub fn cast(edit rng: Rng, roles: [Role]) -> Cast {
  proved require can_sail_together(roles)
  claim has_roles(result.ship, roles)
  claim is_extreme(result.ideal)
  claim not result.ship.recognizes_sitter(result.ideal)
  claim never panics

  ideal = peculiar_taste(edit rng)
  var sitter = Face.uniform(0)
  for feature in Feature.all {
    sitter.set(feature, toward(ideal, feature, between(edit rng, sitter_low, sitter_high)))
  }

  // There would be nothing to dare if the brush could be held to the end every time.
  loop {
    ship = fill_ship(edit rng, sitter, ideal, roles)
    if not ship.recognizes_sitter(ideal) { return Cast { ship, ideal } }
  }
}

// A suitor wants every feature at one extreme or the other, and most of them large.
fn peculiar_taste(edit rng: Rng) -> Face {
  claim is_extreme(result)

  var ideal = Face.uniform(top_level)
  for feature in rng.sample(Feature.all, between(edit rng, 1, 3)) { ideal.set(feature, 0) }
  ideal
}

// Each passenger has two features that the suitor would adore, and one that is the opposite. No two
// passengers are adorable in the same pair of ways.
fn fill_ship(edit rng: Rng, sitter: Face, ideal: Face, roles: [Role]) -> Ship {
  proved require can_sail_together(roles)
  proved require is_extreme(ideal) and is_ordinary(sitter, ideal)
  claim never panics
  claim result.sitter() == sitter and has_roles(result, roles)

  var ship = Ship(sitter)
  pairs = rng.sample(feature_pairs(), roles.size)
  for i, role in roles {
    invariant ship.sitter() == sitter and has_roles(ship, roles[..i])

    (first, second) = pairs[i]
    others = Feature.all.filter(feature => feature != first and feature != second)
    flaw = others[rng.below(others.size)]
    var face = sitter
    for feature in Feature.all {
      shift = if feature == flaw {
        between(edit rng, -28, -20)
      } else if others.has(feature) {
        between(edit rng, -4, 4)
      } else {
        between(edit rng, 30, 52)
      }

      face.set(feature, toward(ideal, feature, appeal(sitter, ideal, feature) + shift))
    }

    if not ship.board(Passenger { role, face }) { panic("only other people are cast") }
  }

  ship
}

fn feature_pairs() -> List<(Feature, Feature)> {
  claim result.size == 15

  var pairs = List<(Feature, Feature)>()
  for i, first in Feature.all {
    for second in Feature.all[i + 1..] { pairs.push((first, second)) }
  }

  pairs
}

// How well a feature suits the suitor, from 0 for the opposite extreme up to `top_level`.
pub fn appeal(face: Face, ideal: Face, feature: Feature) -> Level {
  top_level - (face.level(feature) - ideal.level(feature)).abs()
}

// The level that has this much appeal.
fn toward(ideal: Face, feature: Feature, wanted: Level) -> Level {
  if ideal.level(feature) == 0 { top_level - wanted } else { wanted }
}

// Shared links rely on the deal never changing. Stet promises that of `below` and `sample` from one
// release to the next, but not of its own `between`.
fn between(edit rng: Rng, low: Int, high: Int) -> Int { low + rng.below(high - low + 1) }
