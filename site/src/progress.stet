// Holds the season that is being played, and has the browser keep it. Only this file can change it,
// so the rest of the page can just take it up, start over, or make four moves. Those are methods,
// which are proved never to go back.
import router
import storage
import ./bookmark { Bookmark, kept_after_move }
import ./face { Feature }
import ./season { Season, Seed, Stage }
import ./ship { Role }

// Until the welcome screen is left, this is a fresh season that is only on offer.
pub var season = Season(invited_seed() else random_seed())
pub var has_begun = false

live kept = storage.slot<Bookmark?>("season", none, shows_notice: false)

// The kept season, for the welcome screen.
pub live unfinished: Season? = if @has_begun or @kept.value?.stage == :gallery {
  none
} else {
  @kept.value?.replay()
}

// It's offered unless a link names another.
pub live to_carry_on: Season? = if invited_seed() is none or invited_seed() == @unfinished?.seed {
  @unfinished
} else {
  none
}

pub fn take_up() {
  if @has_begun { return }
  if @to_carry_on is some(left_off) { @season = copy left_off }
  begin_keeping()
}

fn begin_keeping() {
  @has_begun = true
  @kept.set(Bookmark.of(@season))
}

pub fn bribe(role: Role) {
  @season.bribe(role)
  keep_move()
}

pub fn touch() {
  @season.touch()
  keep_move()
}

pub fn move_on() {
  @season.move_on()
  keep_move()
}

pub fn leave(stage: Stage) {
  @season.leave(stage)
  keep_move()
}

// A phone gives no warning before it drops a page, so each move is kept as it's made.
fn keep_move() {
  played = Bookmark.of(@season)
  @kept.change(it => it = kept_after_move(it, played))
}

// Once a season is begun, it can't be replaced until it's over.
pub fn start_over() {
  if @has_begun and @season.stage != :gallery { return }
  @season = Season(random_seed())
  begin_keeping()

  // This drops only the query, since the site may be in any folder.
  if invited_seed() is not none { router.replace("?") }
}

// A link can name a season, as in "?season=12".
fn invited_seed() -> Seed? { Seed.of(try (try router.query("season")).to_int()) }

pub live is_link_damaged = router.query("season") is not none and invited_seed() is none

// If the address names a season, it's the one that is being played.
tested claim invited_seed() is none or invited_seed() == @season.seed

fn random_seed() -> Seed { 1 + Random.below(999_999) }

// The season before and after its latest change since it was begun, whatever code made it.
var before: Season? = none, after: Season? = none

task watch_season {
  run while @has_begun
  restart on @season

  @before = @after
  @after = @season
}

// No proof covers this file, so tests check that the season only goes forward, until a new one is
// begun from the gallery.
tested claim if @before is some(before) and @after is some(after) {
  goes_forward(before, after) or (before.stage == :gallery and after == Season(after.seed))
}

fn goes_forward(earlier: Season, later: Season) -> Bool {
  if later.seed != earlier.seed { return false }
  if (later.index, Int(later.stage)) < (earlier.index, Int(earlier.stage)) { return false }
  for index, commission in earlier.commissions {
    is_docked = index == earlier.index and earlier.stage == :dock
    if later.commissions[index].ship != commission.ship and not is_docked { return false }
    (was, now) = (commission.portrait, later.commissions[index].portrait)
    for feature in Feature.all {
      is_kept = now.is_painted(feature) and now.face.level(feature) == was.face.level(feature)
      if was.is_painted(feature) and not is_kept { return false }
    }
  }

  true
}
