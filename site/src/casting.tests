test "every ship is full, and is a risk to a painter who never lets go" (seed: u32, more: Bool) {
  var rng = random.new(seed)
  roles: List<Role> = if more {
    [:cousin, :cook, :captain, :jester, :goat]
  } else {
    [:cousin, :cook]
  }

  Cast { ship, ideal } = cast(edit rng, roles)
  expect ship.passengers.map(passenger => passenger.role) == [Role.sitter] + roles
  expect not ship.recognizes_sitter(ideal)
}

test "each passenger has two features to fear and one to lean on" (seed: u32) {
  var rng = random.new(seed)
  Cast { ship, ideal } = cast(edit rng, [:cousin, :cook, :captain])
  sitter = ship.sitter()
  for other in ship.passengers[1..] {
    shifts = Feature.all.map(it => appeal(other.face, ideal, it) - appeal(sitter, ideal, it))
    expect shifts.count(shift => shift >= 30) == 2
    expect shifts.count(shift => shift <= -20) == 1
  }
}
