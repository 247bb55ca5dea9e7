const plain = Face.uniform(50)

// This suitor wants a low brow and everything else large. The cook has a high brow and big eyes.
fn sample() -> Commission {
  var ship = Ship(plain)
  _ = ship.board(Passenger { role: :cook, face: Face { ..plain, brow: 60, eyes: 90 } })
  Commission(ship, Face { ..Face.uniform(100), brow: 0 }, 3)
}

// A cousin comes too. At the ideal she has 12,500 doubts, the sitter 15,000 and the cook 13,700.
fn at_dock(cousin: Face = Face { ..plain, nose: 100 }) -> Commission {
  var ship = sample().ship
  _ = ship.board(Passenger { role: :cousin, face: cousin })
  Commission(ship, sample().portrait.ideal, 3, passion: :eyes)
}

fn paid(role: Role) -> Commission {
  var commission = at_dock()
  if commission.can_buy(role) { commission.bribe(role) }
  commission
}

fn painted(strokes: [Int], start: Commission = sample()) -> Commission {
  var commission = copy start
  for touches in strokes {
    for _ in 0..touches { commission.touch() }
    commission.move_on()
  }

  commission
}

test "each stroke moves its own feature toward the suitor's taste" {
  commission = painted([10, 5, 0, 7])
  expect commission.portrait.face == Face { ..plain, brow: 40, eyes: 55, ears: 57 }
  expect commission.portrait.current() == :mouth
  expect commission.fee() == 25 + 3 * 22
}

test "a feature stops at the suitor's ideal, and so does the fee" {
  commission = painted([80])
  expect commission.portrait.face.brow == 0
  expect commission.fee() == 25 + 3 * 50
}

test "a finished portrait takes no more paint" {
  expect painted([1, 2, 3, 4, 5, 6, 7, 8]) == painted([1, 2, 3, 4, 5, 6])
}

test "the fee is paid only if the sitter is greeted" {
  expect painted([0, 0, 0, 0, 0, 0]).earnings() == 25
  expect painted([0, 21, 0, 0, 0, 0]).earnings() == 88
  expect painted([0, 22, 0, 0, 0, 0]).earnings() == 0
  expect painted([0, 22, 0, 0, 0, 0]).greeted().role == :cook
}

test "a touch of the passion pays three times the rate, and is doubted like any other" {
  work = painted([10, 21], start: at_dock())
  expect work.gain(:brow) == 30 and work.gain(:eyes) == 189 and work.fee() == 244
  expect work.portrait == painted([10, 21]).portrait
}

fn for_sale(commission: Commission) -> List<Role> {
  Role.all.filter(role => commission.can_buy(role))
}

test "one of the others aboard can be bought, before the first touch" {
  expect for_sale(at_dock()) == [Role.cousin, Role.cook]
  expect for_sale(paid(:cook)).is_empty() and for_sale(painted([0], start: at_dock())).is_empty()

  var begun = at_dock()
  begun.touch()
  expect for_sale(begun).is_empty()
}

test "the only passenger who makes the ideal a risk can't be bought" {
  work = at_dock(cousin: Face { ..plain, nose: 10 })
  expect for_sale(work) == [Role.cousin] and work.is_incorruptible(:cook)
}

test "a bribe is well spent only if it's what saves the wedding" {
  saved = painted([0, 22], start: paid(:cook))
  expect saved.is_saved_by_bribe() and saved.earnings() == 223 and saved.profit() == 103

  needless = painted([0, 21], start: paid(:cook))
  expect needless.is_success() and not needless.is_saved_by_bribe()

  in_vain = painted([0, 40, 26], start: paid(:cook))
  expect not in_vain.is_saved_by_bribe() and in_vain.profit() == -120
}
