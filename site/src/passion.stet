// Decides which feature a suitor has a passion for.
import ./casting { appeal, is_extreme }
import ./face { Face, Feature }
import ./marks { quirks }
import ./ship { Ship }

// How many passengers have a ▲ for this feature.
fn threat_count(ship: Ship, ideal: Face, feature: Feature) -> Int {
  claim if is_extreme(ideal) { result == count_more_appealing(ship, ideal, feature) }

  ship.passengers.count(passenger => {
    quirks(ship, ideal, passenger).any(quirk => quirk.feature == feature and quirk.is_threat)
  })
}

// The feature with the most ▲ marks. A tie goes to the one that's painted last.
pub fn most_threatened(ship: Ship, ideal: Face) -> Feature {
  claim if is_extreme(ideal) { is_most_threatened(result, ship, ideal) }

  var most = Feature.brow
  for feature in Feature.all {
    if threat_count(ship, ideal, feature) >= threat_count(ship, ideal, most) { most = feature }
  }

  most
}

spec fn count_more_appealing(ship: Ship, ideal: Face, feature: Feature) -> Int {
  ship.passengers.count(
    it => appeal(it.face, ideal, feature) >= appeal(ship.sitter(), ideal, feature) + 10
  )
}

pub spec fn is_most_threatened(feature: Feature, ship: Ship, ideal: Face) -> Bool {
  every other: Feature {
    lead = count_more_appealing(ship, ideal, feature) - count_more_appealing(ship, ideal, other)
    lead > 0 or (lead == 0 and Int(other) <= Int(feature))
  }
}
