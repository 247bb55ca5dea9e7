// What the browser keeps of a season: its number, and what the painter has done. The rest is dealt
// and worked out again, so no fee or bribe is ever added to a purse that already had it.
import json { Json }
import ./commission { Commission, has_same_terms }
import ./face { Feature, Level, feature_count }
import ./season { Season, Seed, Stage, commission_count }
import ./ship { Role }

// Whoever was paid, and the touches of each feature that is fixed.
data Work { ashore: Role? = none, strokes: List<Level> } where strokes.size <= feature_count

// There is a work for each commission that has been reached, and the stage is the last one's.
pub data Bookmark { seed: Seed, works: List<Work>, stage: Stage }
  where 1 <= works.size <= commission_count

Work is Json
pub Bookmark is Json

pub fn Bookmark.of(season: Season) -> Bookmark {
  works = season.commissions[..season.index + 1].map(work_on)
  Bookmark { seed: season.seed, works, stage: season.stage }
}

// Leaving the page counts as letting go, so a stroke that's under way is kept as if it had ended.
fn work_on(commission: Commission) -> Work {
  claim result.ashore == commission.ashore
  claim every feature: Feature {
    (result.strokes.get(Int(feature)) else 0) == commission.portrait.flattery_of(feature)
  }

  portrait = commission.portrait
  is_wet = portrait.face != portrait.dry_face()
  fixed = Feature.all[..portrait.painted_count + (if is_wet { 1 } else { 0 })]
  Work { ashore: commission.ashore, strokes: fixed.map(feature => portrait.flattery_of(feature)) }
}

// Plays the season again as far as the bookmark. It's none if the rules don't lead there, as when
// the bookmark has been damaged.
pub fn Bookmark.replay(self) -> Season? {
  claim if result is some(season) {
    Bookmark.of(season) == self and is_dealt_as(season, Season(@seed))
  }

  var season = Season(@seed)
  for index, work in @works {
    if work.ashore is some(role) { season.bribe(role) }
    for stage in [Stage.dock, Stage.studio, Stage.voyage, Stage.wedding] {
      if stage == :studio { repaint(edit season, work.strokes) }
      if index == @works.size - 1 and stage == @stage { break }
      season.leave(stage)
    }
  }

  if Bookmark.of(season) == self { season } else { none }
}

fn repaint(edit season: Season, strokes: [Level]) {
  for touches in strokes {
    for _ in 0..touches { season.touch() }
    season.move_on()
  }
}

// No method of Season changes this.
spec fn is_dealt_as(season: Season, fresh: Season) -> Bool {
  every i in 0..commission_count { has_same_terms(season.commissions[i], fresh.commissions[i]) }
}

// A season that is carried on has the same screen, passengers, portraits, bribes and purse.
pub proof fn carries_on_as_left(fresh: Season, left: Season, back: Season) {
  require fresh == Season(left.seed) and is_dealt_as(left, fresh)
  require Bookmark.of(left).replay() == back
  claim back.seed == left.seed and back.index == left.index and back.stage == left.stage
  claim every i in 0..commission_count {
    (was, now) = (left.commissions[i], back.commissions[i])
    now.ship == was.ship and now.ashore == was.ashore and now.portrait.face == was.portrait.face
  }

  claim back.purse() == left.purse()

  prove back.seed == left.seed and back.index == left.index and is_dealt_as(back, fresh)
  prove every i in 0..commission_count { has_same_terms(left.commissions[i], back.commissions[i]) }
  prove every i in 0..commission_count {
    work_on(left.commissions[i]) == work_on(back.commissions[i]) or i > left.index
  }

  prove every i in 0..commission_count { is_alike(left.commissions[i], back.commissions[i]) } by {
    if i <= left.index { work_decides(left.commissions[i], back.commissions[i]) }
  }

  prove left.commissions.map(it => it.earnings()) == back.commissions.map(it => it.earnings())
  prove left.commissions.map(it => it.bribe_paid()) == back.commissions.map(it => it.bribe_paid())
}

spec fn is_alike(one: Commission, other: Commission) -> Bool {
  one.ship == other.ship
    and one.ashore == other.ashore
    and one.portrait.face == other.portrait.face
    and one.earnings() == other.earnings()
    and one.bribe_paid() == other.bribe_paid()
}

proof fn work_decides(one: Commission, other: Commission) {
  require has_same_terms(one, other) and work_on(one) == work_on(other)
  claim is_alike(one, other)
}

pub proof fn reads_back(bookmark: Bookmark) {
  claim json.try_decode<Bookmark>(json.encode(bookmark)) == bookmark
}
