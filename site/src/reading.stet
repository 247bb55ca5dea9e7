// What can be read from the faces aboard, to help the painter judge the risk.
import ./casting { appeal }
import ./commission { Commission }
import ./face { Feature }
import ./ship { Passenger }

// A smaller difference from the sitter than this is hard to see.
const noticeable = 10

// A feature in which a passenger clearly differs from the sitter. It's a threat if it suits the
// suitor better, since flattering it then moves the portrait toward that passenger.
pub data Quirk { key feature: Feature, is_large: Bool, is_threat: Bool }

// The threats come first.
pub fn quirks(commission: Commission, passenger: Passenger) -> List<Quirk> {
  (truth, ideal) = (commission.portrait.truth, commission.portrait.ideal)
  var found = List<Quirk>()
  for feature in Feature.all {
    gap = passenger.face.level(feature) - truth.level(feature)
    if gap.abs() < noticeable { continue }
    is_threat = appeal(passenger.face, ideal, feature) > appeal(truth, ideal, feature)
    found.push(Quirk { feature, is_large: gap > 0, is_threat })
  }

  found.sorted_by(quirk => not quirk.is_threat)
}
