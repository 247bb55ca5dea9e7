// The season that is being played.
import router
import ./people { People }
import ./season { Season, Seed }

pub var season = Season(invited_seed() else random_seed())

pub live commission = @season.commission()
pub live people = People.of(@season.seed, @season.index)

// A link can name a season, as in "?season=12".
fn invited_seed() -> Seed? { Seed.of(try (try router.query("season")).to_int()) }

fn random_seed() -> Seed { 1 + Random.below(999_999) }
