const plain = Face.uniform(50)

// This suitor wants a low brow and everything else large. The cook has a high brow and big eyes.
fn sample() -> Commission {
  var ship = Ship(plain)
  _ = ship.board(Passenger { role: :cook, face: Face { ..plain, brow: 60, eyes: 90 } })
  Commission(ship, Face { ..Face.uniform(100), brow: 0 }, 3)
}

fn painted(strokes: [Int]) -> Commission {
  var commission = sample()
  for touches in strokes {
    for _ in 0..touches { commission.touch() }
    commission.move_on()
  }

  commission
}

test "each stroke moves its own feature toward the suitor's taste" {
  commission = painted([10, 5, 0, 7])
  expect commission.portrait.face == Face { ..plain, brow: 40, eyes: 55, ears: 57 }
  expect commission.portrait.current() == :mouth
  expect commission.fee() == 25 + 3 * 22
}

test "a feature stops at the suitor's ideal, and so does the fee" {
  commission = painted([80])
  expect commission.portrait.face.brow == 0
  expect commission.fee() == 25 + 3 * 50
}

test "a finished portrait takes no more paint" {
  expect painted([1, 2, 3, 4, 5, 6, 7, 8]) == painted([1, 2, 3, 4, 5, 6])
}

test "the fee is paid only if the sitter is greeted" {
  expect painted([0, 0, 0, 0, 0, 0]).earnings() == 25
  expect painted([0, 21, 0, 0, 0, 0]).earnings() == 88
  expect painted([0, 22, 0, 0, 0, 0]).earnings() == 0
  expect painted([0, 22, 0, 0, 0, 0]).greeted().role == :cook
}

test "a touch of the passion pays three times the rate, and is doubted like any other" {
  var work = Commission(sample().ship, sample().portrait.ideal, 3, passion: :eyes)
  for touches in [10, 21] {
    for _ in 0..touches { work.touch() }
    work.move_on()
  }

  expect work.gain(:brow) == 30 and work.gain(:eyes) == 189 and work.fee() == 244
  expect work.portrait == painted([10, 21]).portrait
}
