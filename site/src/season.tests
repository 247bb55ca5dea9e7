import ./face { Feature }

fn paint(edit season: Season, touches: Int) {
  for _ in 0..6 {
    for _ in 0..touches { season.touch() }
    season.move_on()
  }
}

test "a seed gives the same season every time, and another seed doesn't" {
  expect Season(7) == Season(7)
  expect Season(7).commissions != Season(8).commissions
}

test "an unfinished portrait can't be shipped" {
  var season = Season(1)
  season.move_on()
  season.leave(:studio)
  expect season.stage == :studio
}

test "a fee reaches the purse at the wedding, and only once" {
  var season = Season(1)
  paint(edit season, 2)
  season.leave(:studio)
  season.leave(:studio)
  expect season.stage == :voyage and season.purse() == 0
  season.leave(:voyage)
  expect season.purse() == 37
  season.leave(:wedding)
  season.leave(:wedding)
  expect season.index == 1 and season.purse() == 37
}

test "an honest painter earns five retainers, and a shameless one nothing" (seed: Seed) {
  for (touches, purse) in [(0, 125), (100, 0)] {
    var season = Season(seed)
    for _ in 0..5 {
      season.leave(:dock)
      paint(edit season, touches)
      for stage in [Stage.studio, Stage.voyage, Stage.wedding] { season.leave(stage) }
    }

    expect season.stage == :gallery and season.purse() == purse
  }
}

// The second ship has two ▲ marks for the brow, and two for the mouth.
test "each passion is for the feature with the most ▲ marks, and a tie goes to the last" {
  expect Season(1).commissions.map(commission => commission.passion)
    == [none, some(Feature.mouth), some(Feature.mouth), some(Feature.brow), some(Feature.nose)]
}

fn at_second_dock(touches: Int, seed: Seed = 1) -> Season {
  var season = Season(seed)
  paint(edit season, touches)
  for stage in [Stage.studio, Stage.voyage, Stage.wedding] { season.leave(stage) }
  season
}

test "nothing can be painted at the dock" {
  var season = at_second_dock(25)
  paint(edit season, 5)
  expect season.stage == :dock and season == at_second_dock(25)
}
