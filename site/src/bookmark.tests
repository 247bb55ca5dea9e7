import random

fn reloaded(season: Season) -> Season? { read_back(json.encode(Bookmark.of(season))) }

fn read_back(text: Str) -> Season? { (try json.try_decode<Bookmark>(text)).replay() }

test "each move is kept, and comes back the same with any stroke let go" (seed: Seed) {
  var rng = random.new(seed)
  var season = Season(seed)
  while season.stage != :gallery {
    if season.stage == :dock {
      season.bribe(Role.all[rng.below(Role.all.size)])
      season.leave(:dock)
    } else if season.commission().portrait.is_finished() {
      season.leave(season.stage)
    } else {
      touches = [0, 1, rng.below(30), rng.below(30), 100][rng.below(5)]
      for _ in 0..touches { season.touch() }
      midway = season
      season.move_on()
      if touches > 0 { expect reloaded(midway) == season }
    }

    expect reloaded(season) == season
  }
}

// Browsers hold texts like this one, so it has to go on opening.
const paid_the_cook = `{"seed":1,"works":[{"strokes":[25,25,25,25,25,25]},`
  + `{"ashore":"cook","strokes":[40]}],"stage":"studio"}`

test "a bookmark gives back the bribe, the fee and the purse" {
  season = read_back(paid_the_cook) else panic("it can be read")
  expect season.index == 1 and season.stage == :studio and season.purse() == 95
  expect season.commission().ashore == :cook and season.commission().fee() == 105
  expect json.encode(Bookmark.of(season)) == paid_the_cook
}

test "a bookmark that the rules don't lead to gives no season" {
  (right, wrong) = each(
    (`"seed":1`, `"seed":0`),
    ("cook", "goat"),
    ("cook", "sitter"),
    ("25,25,25,25,25,25", "0,0,0,0,0,0"),
    ("25,25,25,25,25,25", "25,25,25,25,25"),
    ("25,25,25,25,25,25", "25,25,25,25,25,25,25"),
    ("[40]", "[57]"),
    ("[40]", "[-1]"),
    ("[40]", "[4000000000]"),
    ("studio", "dock"),
    ("studio", "wedding"),
    ("studio", "gallery"),
    (`"studio"}`, `"stu`),
  )
  expect read_back(paid_the_cook.replace(right, wrong)) is none
}

test "no bookmark makes the replay panic" (bookmark: Bookmark) { _ = bookmark.replay() }
