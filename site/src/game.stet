// The buttons that move the season on.
import ./keys
import ./people { People }
import ./progress
import ./screen
import ./season { Stage }

pub live has_begun = progress.has_begun
pub live season = progress.season
pub live commission = @season.commission()
pub live people = People.of(@season.seed, @season.index)
pub live is_in_studio = @has_begun and @season.stage == :studio
pub live can_paint = @is_in_studio and not @commission.portrait.is_finished()

pub fn begin() {
  progress.take_up()
  screen.settle()
}

// Answers the button that leads on from this stage.
pub fn go_on(from: Stage) {
  if not screen.is_settling { leave(from) }
}

pub fn leave(stage: Stage) {
  progress.leave(stage)

  // An overtaken page is refused the move, so it has no new screen to settle.
  if not progress.is_overtaken { screen.settle() }
}

pub fn start_new_season() {
  if screen.is_settling { return }
  progress.start_over()
  screen.settle()
}

// Only one page plays. Any other drops whatever it was doing.
task give_way {
  run while progress.is_overtaken

  keys.begin_screen()
  progress.give_way()
}
