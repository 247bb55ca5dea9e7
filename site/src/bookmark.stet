// What the browser keeps of a season: its number, and what the painter has done. The rest is dealt
// and worked out again, so no fee or bribe is ever added to a purse that already had it.
import json { Json }
import ./commission { Commission }
import ./face { Feature, Level, feature_count }
import ./season { Season, Seed, Stage, commission_count }
import ./ship { Role }

// Whoever was paid, and the touches of each feature that is fixed.
data Work { ashore: Role? = none, strokes: List<Level> } where strokes.size <= feature_count

// There is a work for each commission that has been reached, and the stage is the last one's.
pub data Bookmark { seed: Seed, works: List<Work>, stage: Stage }
  where 1 <= works.size <= commission_count

Work is Json
pub Bookmark is Json

pub fn Bookmark.of(season: Season) -> Bookmark {
  works = season.commissions[..season.index + 1].map(work_on)
  Bookmark { seed: season.seed, works, stage: season.stage }
}

// Leaving the page counts as letting go, so a stroke that's under way is kept as if it had ended.
fn work_on(commission: Commission) -> Work {
  portrait = commission.portrait
  is_wet = portrait.face != portrait.dry_face()
  fixed = Feature.all[..portrait.painted_count + (if is_wet { 1 } else { 0 })]
  Work { ashore: commission.ashore, strokes: fixed.map(feature => portrait.flattery_of(feature)) }
}

// Plays the season again as far as the bookmark. It's none if the rules don't lead there, as when
// the bookmark has been damaged.
pub fn Bookmark.replay(self) -> Season? {
  var season = Season(@seed)
  for index, work in @works {
    if work.ashore is some(role) { season.bribe(role) }
    for stage in [Stage.dock, Stage.studio, Stage.voyage, Stage.wedding] {
      if stage == :studio { repaint(edit season, work.strokes) }
      if index == @works.size - 1 and stage == @stage { break }
      season.leave(stage)
    }
  }

  if Bookmark.of(season) == self { season } else { none }
}

fn repaint(edit season: Season, strokes: [Level]) {
  for touches in strokes {
    for _ in 0..touches { season.touch() }
    season.move_on()
  }
}

// Only one season is kept, though several tabs may be open. A tab's move is left out if another tab
// has since begun a different season, or has taken this one further.
pub fn kept_after_move(kept: Bookmark?, played: Bookmark) -> Bookmark? {
  if kept is some(other) and (other.seed != played.seed or other.reach() > played.reach()) {
    return other
  }

  if played.stage == :gallery { none } else { played }
}

fn Bookmark.reach(self) -> (Int, Int, Int) {
  (@works.size, Int(@stage), @works[@works.size - 1].strokes.size)
}
