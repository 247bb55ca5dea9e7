// Holds the season that is being played. Only this file can change it, so the rest of the page has
// just these four moves. The first three are methods, which are proved never to go back.
import router
import ./season { Season, Seed, Stage }

pub var season = Season(invited_seed() else random_seed())

pub fn touch() { @season.touch() }
pub fn move_on() { @season.move_on() }
pub fn leave(stage: Stage) { @season.leave(stage) }

// Only a season that's over can be replaced.
pub fn start_over() {
  if @season.stage != :gallery { return }
  @season = Season(random_seed())

  // This drops only the query, since the site may be in any folder.
  if invited_seed() is not none { router.replace("?") }
}

// A link can name a season, as in "?season=12".
fn invited_seed() -> Seed? { Seed.of(try (try router.query("season")).to_int()) }

pub live is_link_damaged = router.query("season") is not none and invited_seed() is none

// If the address names a season, it's the one that is being played.
tested claim invited_seed() is none or invited_seed() == @season.seed

fn random_seed() -> Seed { 1 + Random.below(999_999) }
