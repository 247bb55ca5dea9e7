// When the season moves: the strokes, the buttons and the voyage.
import browser
import storage
import ./face { feature_count }
import ./keeping
import ./keys
import ./people { People }
import ./progress
import ./season { Stage }
import ./ship { Role }
import ./sound

pub live has_begun = progress.has_begun
pub live season = progress.season
pub live commission = @season.commission()
pub live people = People.of(@season.seed, @season.index)
pub live is_in_studio = @has_begun and @season.stage == :studio
pub live can_paint = @is_in_studio and not @commission.portrait.is_finished()
pub live best_purse = storage.slot("best purse", 0, shows_notice: false)

// For a moment after a screen appears, it acts on no presses. Otherwise a double click could skip a
// wedding, or spend the first feature of the next portrait.
action settle() {
  restart if running

  keys.begin_screen()
  await sleep(400ms)
}

pub fn begin() {
  progress.take_up()
  settle()
}

// Answers the button that leads on from this stage.
pub fn go_on(from: Stage) {
  if not settle.running { leave(from) }
}

fn leave(stage: Stage) {
  progress.leave(stage)
  if progress.is_overtaken { return }
  @compared_count = 0
  settle()
  if @season.stage != :wedding { return }
  sound.wedding(@commission.is_success())

  // Until the last wedding, a purse may still be spent.
  if @season.is_last() {
    purse = @season.purse()
    @best_purse.change(best => best = max(best, purse))
  }
}

// Whoever is to be paid to stay ashore. It costs nothing until the dock is left.
pub var choice: Role? = none

// So the button never offers a bribe that would be refused.
tested claim if @choice is some(role) { @season.can_bribe(role) }

pub fn choose(role: Role) {
  if settle.running or not @season.can_bribe(role) { return }
  @choice = if @choice == role { none } else { some(role) }
}

pub fn leave_dock() {
  if settle.running { return }
  if @choice.take() is some(role) {
    progress.bribe(role)
    settle()
  } else {
    leave(:dock)
  }
}

pub fn start_new_season() {
  if settle.running { return }
  progress.start_over()
  settle()
}

// Only one page plays. Any other drops whatever it was doing.
task give_way {
  run while progress.is_overtaken

  flatter.stop()
  @grip = none
  @early_grips.clear()
  @choice = none
  @compared_count = 0
  keys.begin_screen()
  progress.give_way()
}

task catch_up_on_return {
  loop {
    await Window.wait_for(["pageshow", "visibilitychange", "focus"])
    keeping.look_again()
    @best_purse.read_again()
  }
}

// How many features the suitor has looked at so far, during the voyage's last moments.
var compared_count = 0
pub live shown_count = if @season.stage == :voyage { @compared_count } else { feature_count }

task sail {
  run while @season.stage == :voyage

  await sleep(2600ms)
  for count in 1..=feature_count {
    @compared_count = count
    sound.peer(count)
    await sleep(700ms)
  }

  leave(:voyage)
}

// Whatever is holding the brush down. Only the same thing can let it go, so a second finger or a
// stray key doesn't end a stroke. A key is known by its code, since its name can change while it's
// down.
pub type Grip = pointer(id: Int) | key(code: Text) | bare_click

pub var grip: Grip? = none

// The presses that came while the screen was settling, and are still down, oldest first.
var early_grips: List<Grip> = []

live is_pressed = @grip is not none or not @early_grips.is_empty()

// The brush moves only while it's held, and is held only while there's a feature to paint.
tested claim not flatter.running or @grip is not none
tested claim not @is_pressed or @can_paint

// A press that is shorter than this leaves the feature as it is.
const hesitation = 200ms

// The time between touches. The brush gets quicker with each commission.
live pace = 50ms - 5ms * @season.index

pub fn press(by: Grip) {
  if not @can_paint { return }
  if settle.running {
    @early_grips.push(by)
  } else if not @is_pressed {
    @grip = by
    flatter(hesitation)
  }
}

// An early press may be the second half of a double click, so it takes the brush only if it's still
// down when its first touch is due.
task heed_early_press {
  run while not @early_grips.is_empty()

  await until not settle.running
  await sleep(hesitation)
  @grip = @early_grips.first()
  @early_grips.clear()
  flatter(0ms)
}

pub fn release(by: Grip) {
  @early_grips.retain(early => early != by)
  if @grip == by { end_stroke() }
}

// Some software sends a click with no press or release. One takes up the brush, and the next lets
// it go.
pub fn toggle_brush() {
  if @grip == :bare_click { release(:bare_click) } else if not settle.running { press(:bare_click) }
}

action flatter(delay: Duration) {
  restart if running

  await sleep(delay)
  var touches = 0
  while @commission.portrait.can_flatter() {
    progress.touch()
    touches += 1
    sound.brush(touches)
    await sleep(@pace)
  }
}

fn end_stroke() {
  if @grip is none { return }
  flatter.stop()
  @grip = none
  progress.move_on()
  sound.lift()
  if @commission.portrait.is_finished() { settle() }
}

// A release in another window is never reported, so leaving the page counts as one.
task end_stroke_on_leaving {
  loop {
    await Window.wait_for(["blur", "visibilitychange"])
    @early_grips.clear()
    end_stroke()
  }
}

// The right-click menu may swallow a release, wherever it opens.
task keep_menu_shut {
  window.on_contextmenu(event => if @is_pressed { event.prevent_default() })
}
