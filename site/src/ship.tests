const plain = Face.uniform(50)

fn ship_with(others: [Passenger]) -> Ship {
  var ship = Ship(plain)
  for other in others { _ = ship.board(other) }
  ship
}

const cook = Passenger { role: :cook, face: Face { ..plain, nose: 90, ears: 30 } }

test "the cook is greeted once the nose has gone too far, and a tie goes to the sitter" {
  ship = ship_with([cook])

  // At 75, both have 625 doubts: 25² for the sitter, and 15² + 20² for the cook.
  expect ship.greeted(Face { ..plain, nose: 75 }).role == :sitter
  expect ship.greeted(Face { ..plain, nose: 76 }).role == :cook
}

test "ears that are unlike the cook's rescue a nose that is like it" {
  expect ship_with([cook]).recognizes_sitter(Face { ..plain, nose: 90, ears: 80 })
}

test "of two others who tie, the first aboard is greeted" {
  ship = ship_with([Passenger { ..cook, role: :cousin }, cook])
  expect ship.greeted(cook.face).role == :cousin
}

test "the sitter's double is turned away" {
  expect ship_with([Passenger { role: :cousin, face: plain }]).passengers.size == 1
}

test "a second cook or a second sitter is turned away" {
  face = Face.uniform(10)
  ship = ship_with([cook, Passenger { role: :cook, face }, Passenger { role: :sitter, face }])
  expect ship.passengers == [Passenger { role: :sitter, face: plain }, cook]
}

test "a true likeness finds the sitter, whoever else comes" (others: List<Passenger>) {
  expect ship_with(others).greeted(plain).role == :sitter
}
