// Decides which feature a suitor has a passion for.
import ./casting { appeal, is_extreme }
import ./commission { Commission }
import ./face { Face, Feature }
import ./marks { quirks }
import ./ship { Ship }

// How many passengers have a ▲ for this feature.
fn threat_count(commission: Commission, feature: Feature) -> Int {
  claim if is_extreme(commission.portrait.ideal) {
    result == count_more_appealing(commission.ship, commission.portrait.ideal, feature)
  }

  commission.ship.passengers.count(passenger => {
    quirks(commission, passenger).any(quirk => quirk.feature == feature and quirk.is_threat)
  })
}

// The feature with the most ▲ marks. A tie goes to the one that's painted last.
pub fn most_threatened(commission: Commission) -> Feature {
  claim if is_extreme(commission.portrait.ideal) {
    is_most_threatened(result, commission.ship, commission.portrait.ideal)
  }

  var most = Feature.brow
  for feature in Feature.all {
    if threat_count(commission, feature) >= threat_count(commission, most) { most = feature }
  }

  most
}

spec fn count_more_appealing(ship: Ship, ideal: Face, feature: Feature) -> Int {
  ship.passengers.count(
    it => appeal(it.face, ideal, feature) >= appeal(ship.sitter(), ideal, feature) + 10
  )
}

pub spec fn is_most_threatened(feature: Feature, ship: Ship, ideal: Face) -> Bool {
  every other: Feature {
    lead = count_more_appealing(ship, ideal, feature) - count_more_appealing(ship, ideal, other)
    lead > 0 or (lead == 0 and Int(other) <= Int(feature))
  }
}
