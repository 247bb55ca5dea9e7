// The season that is being played.
import router
import ./people { People }
import ./season { Season, Seed }

pub var season = Season(invited_seed() else random_seed())

pub live commission = @season.commission()
pub live people = People.of(@season.seed, @season.index)

// A link can name a season, as in "?season=12".
fn invited_seed() -> Seed? { Seed.of(try (try router.query("season")).to_int()) }

fn random_seed() -> Seed { 1 + Random.below(999_999) }

// Whatever is holding the brush down. Only the same thing can let it go, so a second finger or a
// stray key doesn't end a stroke.
pub type Grip = pointer(id: Int) | key(name: Text)

pub var grip: Grip? = none

// A press that is shorter than this leaves the feature as it is.
const hesitation = 200ms

// The time between touches. The brush gets quicker with each commission.
live pace = 50ms - 5ms * @season.index

pub fn press(by: Grip) {
  if @grip is not none or @commission.portrait.is_finished() { return }
  @grip = by
  flatter()
}

pub fn release(by: Grip) {
  if @grip == by { end_stroke() }
}

action flatter() {
  restart if running

  await sleep(hesitation)
  while @commission.portrait.can_flatter() {
    @season.touch()
    await sleep(@pace)
  }
}

pub fn end_stroke() {
  if @grip is none { return }
  flatter.stop()
  @grip = none
  @season.move_on()
}

// A release in another window is never reported, so leaving the page counts as one.
task end_stroke_on_leaving {
  loop {
    await Window.wait_for(["blur", "visibilitychange"])
    end_stroke()
  }
}
