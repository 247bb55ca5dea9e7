// Holds the season that is being played. Only this file can change it, so the rest of the page has
// just these five moves. The first four are methods, which are proved never to go back.
import router
import ./face { Feature }
import ./season { Season, Seed, Stage }
import ./ship { Role }

pub var season = Season(invited_seed() else random_seed())

pub fn bribe(role: Role) { @season.bribe(role) }
pub fn touch() { @season.touch() }
pub fn move_on() { @season.move_on() }
pub fn leave(stage: Stage) { @season.leave(stage) }

// Only a season that's over can be replaced.
pub fn start_over() {
  if @season.stage != :gallery { return }
  @season = Season(random_seed())

  // This drops only the query, since the site may be in any folder.
  if invited_seed() is not none { router.replace("?") }
}

// A link can name a season, as in "?season=12".
fn invited_seed() -> Seed? { Seed.of(try (try router.query("season")).to_int()) }

pub live is_link_damaged = router.query("season") is not none and invited_seed() is none

// If the address names a season, it's the one that is being played.
tested claim invited_seed() is none or invited_seed() == @season.seed

fn random_seed() -> Seed { 1 + Random.below(999_999) }

// The season before and after its latest change, whatever code made it.
var before = @season, after = @season

task watch_season {
  restart on @season

  @before = @after
  @after = @season
}

// No proof covers this file, so tests check that the season only goes forward, until a new one is
// begun from the gallery.
tested claim goes_forward(@before, @after)
  or (@before.stage == :gallery and @after == Season(@after.seed))

fn goes_forward(earlier: Season, later: Season) -> Bool {
  if later.seed != earlier.seed { return false }
  if (later.index, Int(later.stage)) < (earlier.index, Int(earlier.stage)) { return false }
  for index, commission in earlier.commissions {
    is_docked = index == earlier.index and earlier.stage == :dock
    if later.commissions[index].ship != commission.ship and not is_docked { return false }
    (was, now) = (commission.portrait, later.commissions[index].portrait)
    for feature in Feature.all {
      is_kept = now.is_painted(feature) and now.face.level(feature) == was.face.level(feature)
      if was.is_painted(feature) and not is_kept { return false }
    }
  }

  true
}
