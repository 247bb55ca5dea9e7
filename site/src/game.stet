// When the season moves: the strokes, the buttons and the voyage.
import storage
import ./face { feature_count }
import ./keeping
import ./keys
import ./people { People }
import ./progress
import ./screen
import ./season { Stage }
import ./ship { Role }
import ./sound

pub live has_begun = progress.has_begun
pub live season = progress.season
pub live commission = @season.commission()
pub live people = People.of(@season.seed, @season.index)
pub live is_in_studio = @has_begun and @season.stage == :studio
pub live can_paint = @is_in_studio and not @commission.portrait.is_finished()
pub live best_purse = storage.slot("best purse", 0, shows_notice: false)

pub fn begin() {
  progress.take_up()
  screen.settle()
}

// Answers the button that leads on from this stage.
pub fn go_on(from: Stage) {
  if not screen.is_settling { leave(from) }
}

fn leave(stage: Stage) {
  progress.leave(stage)
  if progress.is_overtaken { return }
  @compared_count = 0
  screen.settle()
  if @season.stage != :wedding { return }
  sound.wedding(@commission.is_success())

  // Until the last wedding, a purse may still be spent.
  if @season.is_last() {
    purse = @season.purse()
    @best_purse.change(best => best = max(best, purse))
  }
}

// Whoever is to be paid to stay ashore. It costs nothing until the dock is left.
pub var choice: Role? = none

// So the button never offers a bribe that would be refused.
tested claim if @choice is some(role) { @season.can_bribe(role) }

pub fn choose(role: Role) {
  if screen.is_settling or not @season.can_bribe(role) { return }
  @choice = if @choice == role { none } else { some(role) }
}

pub fn leave_dock() {
  if screen.is_settling { return }
  if @choice.take() is some(role) {
    progress.bribe(role)
    screen.settle()
  } else {
    leave(:dock)
  }
}

pub fn start_new_season() {
  if screen.is_settling { return }
  progress.start_over()
  screen.settle()
}

// Only one page plays. Any other drops whatever it was doing.
task give_way {
  run while progress.is_overtaken

  @choice = none
  @compared_count = 0
  keys.begin_screen()
  progress.give_way()
}

task catch_up_on_return {
  loop {
    await Window.wait_for(["pageshow", "visibilitychange", "focus"])
    keeping.look_again()
    @best_purse.read_again()
  }
}

// How many features the suitor has looked at so far, during the voyage's last moments.
var compared_count = 0
pub live shown_count = if @season.stage == :voyage { @compared_count } else { feature_count }

task sail {
  run while @season.stage == :voyage

  await sleep(2600ms)
  for count in 1..=feature_count {
    @compared_count = count
    sound.peer(count)
    await sleep(700ms)
  }

  leave(:voyage)
}
