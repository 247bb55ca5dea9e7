import random
import ./casting
import ./season { Season }
import ./ship { Passenger, Role }

test "the Maestro goes all the way where it's safe, and stops short of the cook" {
  plain = Face.uniform(50)
  var ship = Ship(plain)
  _ = ship.board(Passenger { role: :cook, face: Face { ..plain, nose: 90 } })
  work = paint(Commission(ship, Face.uniform(100), 1))
  expect work.portrait.face == Face { ..Face.uniform(100), nose: 70 }
}

test "the Maestro always finishes a portrait that is well worth beating" (seed: u32) {
  var rng = random.new(seed)
  cast = casting.cast(edit rng, [:cousin, :cook, :captain, :jester, :goat])
  work = paint(Commission(cast.ship, cast.ideal, 1))
  expect work.portrait.is_finished() and work.portrait.flattery() >= 120
}

// The cook is wed once the nose and the ears have had more than 50 touches between them.
test "the Maestro spends his touches on the passion" {
  plain = Face.uniform(50)
  var ship = Ship(plain)
  _ = ship.board(Passenger { role: :cook, face: Face { ..plain, nose: 100, ears: 100 } })
  (passion, other) = each((Feature.nose, Feature.ears), (Feature.ears, Feature.nose))
  work = paint(Commission(ship, Face.uniform(100), 2, passion: passion))
  expect work.portrait.flattery_of(passion) == 50 and work.portrait.flattery_of(other) == 0
}

// The cook holds the nose to 40 touches, and his price is worth 40 more. The cousin's is worth more
// than the 25 touches that she costs the ears.
test "the Maestro bribes only if that leaves him strictly better off" {
  (room, is_worth_it) = each((80, false), (81, true))
  sitter = Face { ..Face.uniform(50), nose: 100 - room }
  var ship = Ship(sitter)
  _ = ship.board(Passenger { role: :cousin, face: Face { ..sitter, ears: 100 } })
  _ = ship.board(Passenger { role: :cook, face: Face { ..sitter, nose: sitter.nose + 80 } })
  work = paint(Commission(ship, Face.uniform(100), 2, passion: :brow))
  expect work.ashore == if is_worth_it { some(Role.cook) } else { none }
}

test "in season 1 the Maestro pays the captain at the second dock, and the goat at the fifth" {
  expect Season(1).commissions.map(work => paint(work).ashore)
    == [none, some(Role.captain), none, none, some(Role.goat)]
}
