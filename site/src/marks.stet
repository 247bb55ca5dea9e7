// The ▲ and ▽ marks on the passengers, which help the painter judge the risk.
import ./casting { appeal, is_extreme }
import ./commission { Commission, is_touched_once }
import ./face { Face, Feature, doubts, top_level }
import ./ship { Passenger, Ship }

// A smaller difference from the sitter than this is hard to see.
const noticeable = 10

// A feature in which a passenger clearly differs from the sitter. It's a threat if it suits the
// suitor better, since flattering it then moves the portrait toward that passenger.
pub data Quirk { key feature: Feature, is_large: Bool, is_threat: Bool }

// The threats come first.
pub fn quirks(ship: Ship, ideal: Face, passenger: Passenger) -> List<Quirk> {
  claim every quirk in result { is_accurate(quirk, ship, ideal, passenger.face) }
  claim every feature: Feature {
    gap = passenger.face.level(feature) - ship.sitter().level(feature)
    (gap.abs() >= 10) == result.any(quirk => quirk.feature == feature)
  }

  truth = ship.sitter()
  var found = List<Quirk>()
  for done, feature in Feature.all {
    invariant every quirk in found { is_accurate(quirk, ship, ideal, passenger.face) }
    invariant every other: Feature {
      (Int(other) < done and (passenger.face.level(other) - truth.level(other)).abs() >= noticeable)
        == found.any(quirk => quirk.feature == other)
    }

    gap = passenger.face.level(feature) - truth.level(feature)
    if gap.abs() < noticeable { continue }
    is_threat = appeal(passenger.face, ideal, feature) > appeal(truth, ideal, feature)
    found.push(Quirk { feature, is_large: gap > 0, is_threat })
  }

  found.sorted_by(quirk => not quirk.is_threat)
}

// A quirk says which way the face differs, and is a threat if the brush goes that way too.
spec fn is_accurate(quirk: Quirk, ship: Ship, ideal: Face, face: Face) -> Bool {
  gap = face.level(quirk.feature) - ship.sitter().level(quirk.feature)
  wanted = ideal.level(quirk.feature)
  gap != 0
    and quirk.is_large == (gap > 0)
    and (wanted != 0 or quirk.is_threat == (gap < 0))
    and (wanted != top_level or quirk.is_threat == (gap > 0))
}

// How many fewer doubts the suitor has about the sitter than about this face.
spec fn lead_over(face: Face, commission: Commission) -> Int {
  picture = commission.portrait.face
  doubts(picture, face) - doubts(picture, commission.ship.sitter())
}

// A mark never misleads. Each touch of a threat cuts the sitter's lead over that passenger, and
// each touch of any other quirk adds to it.
pub proof fn marks_are_true(earlier: Commission, later: Commission, face: Face, quirk: Quirk) {
  require is_extreme(earlier.portrait.ideal)
  require is_accurate(quirk, earlier.ship, earlier.portrait.ideal, face)
  require earlier.portrait.current() == quirk.feature
  require earlier.portrait.can_flatter() and is_touched_once(earlier, later)
  claim if quirk.is_threat {
    lead_over(face, later) < lead_over(face, earlier)
  } else {
    lead_over(face, later) > lead_over(face, earlier)
  }

  proof one_step_shifts_lead(
    earlier.portrait.face,
    later.portrait.face,
    face,
    earlier.ship.sitter(),
    quirk.feature,
  )
}

// A step in one feature changes a lead by twice the gap between the two faces in that feature.
proof fn one_step_shifts_lead(from: Face, to: Face, face: Face, sitter: Face, feature: Feature) {
  require every other: Feature { other == feature or to.level(other) == from.level(other) }

  spec shift = doubts(to, face) - doubts(to, sitter) - (doubts(from, face) - doubts(from, sitter))
  spec gap = face.level(feature) - sitter.level(feature)
  claim if to.level(feature) == from.level(feature) + 1 { shift == -2 * gap }
  claim if to.level(feature) == from.level(feature) - 1 { shift == 2 * gap }
}
