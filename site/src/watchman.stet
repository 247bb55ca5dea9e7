// No proof covers the file that holds the season, so tests watch what becomes of it. Nothing here
// is drawn, or affects the game.
import ./face { Feature }
import ./season { Season }

// He starts afresh each time that he appears.
pub view Watchman(season: Season) {
  // The season before and after its latest change, whatever code made it.
  var before: Season? = none, after: Season? = none

  task watch {
    restart on season

    @before = @after
    @after = season
  }

  // The season only goes forward, until a new one is begun from the gallery.
  tested claim if @before is some(before) and @after is some(after) {
    goes_forward(before, after) or (before.stage == :gallery and after == Season(after.seed))
  }
}

fn goes_forward(earlier: Season, later: Season) -> Bool {
  if later.seed != earlier.seed { return false }
  if (later.index, Int(later.stage)) < (earlier.index, Int(earlier.stage)) { return false }
  for index, commission in earlier.commissions {
    is_docked = index == earlier.index and earlier.stage == :dock
    if later.commissions[index].ship != commission.ship and not is_docked { return false }
    (was, now) = (commission.portrait, later.commissions[index].portrait)
    for feature in Feature.all {
      is_kept = now.is_painted(feature) and now.face.level(feature) == was.face.level(feature)
      if was.is_painted(feature) and not is_kept { return false }
    }
  }

  true
}
