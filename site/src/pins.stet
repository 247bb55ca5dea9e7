// Lays out the names on the ruler.
import ./casting { appeal }
import ./commission { Commission }
import ./face { Feature, Level }
import ./marks { quirks }
import ./ship { Role }

// Where a passenger stands on a feature's scale. Pins that would overlap are in different rows.
pub data Pin { key role: Role, appeal: Level, row: Int }

// A pin's label covers about this much of the scale.
const pin_width = 17

// There's a pin for the sitter, and for each passenger who clearly differs in this feature.
pub fn pins(commission: Commission, feature: Feature) -> List<Pin> {
  var placed = List<Pin>()
  for passenger in commission.ship.passengers {
    differs = quirks(commission.ship, commission.portrait.ideal, passenger)
      .any(quirk => quirk.feature == feature)
    if passenger.role != :sitter and not differs { continue }
    position = appeal(passenger.face, commission.portrait.ideal, feature)
    var row = 0
    while placed.any(pin => pin.row == row and (pin.appeal - position).abs() < pin_width) {
      row += 1
    }

    placed.push(Pin { role: passenger.role, appeal: position, row })
  }

  placed
}

// The most rows of pins that any feature needs.
pub fn pin_row_count(commission: Commission) -> Int {
  rows = Feature.all.flat_map(feature => pins(commission, feature).map(pin => pin.row))
  1 + (rows.max() else panic("the sitter always has a pin"))
}
