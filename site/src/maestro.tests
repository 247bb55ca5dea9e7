import random
import ./casting
import ./ship { Passenger }

test "he goes all the way where it's safe, and stops short of the cook" {
  plain = Face.uniform(50)
  var ship = Ship(plain)
  _ = ship.board(Passenger { role: :cook, face: Face { ..plain, nose: 90 } })
  work = paint(Commission(ship, Face.uniform(100), 1))
  expect work.portrait.face == Face { ..Face.uniform(100), nose: 70 }
}

test "he always finishes a portrait that is well worth beating" (seed: u32) {
  var rng = random.new(seed)
  work = paint(casting.cast(edit rng, [:cousin, :cook, :captain, :jester, :goat], 1))
  expect work.portrait.is_finished() and work.portrait.flattery() >= 120
}

// The cook is wed once the nose and the ears have had more than 50 touches between them.
test "he spends his touches on the passion" {
  plain = Face.uniform(50)
  var ship = Ship(plain)
  _ = ship.board(Passenger { role: :cook, face: Face { ..plain, nose: 100, ears: 100 } })
  (passion, other) = each((Feature.nose, Feature.ears), (Feature.ears, Feature.nose))
  work = paint(Commission(ship, Face.uniform(100), 2, passion: passion))
  expect work.portrait.flattery_of(passion) == 50 and work.portrait.flattery_of(other) == 0
}
