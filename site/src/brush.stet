// Turns presses and releases into strokes of the brush.
import browser
import ./game
import ./keys
import ./screen
import ./sound

// Whatever is holding the brush down. Only the same thing can let it go, so a second finger or a
// stray key doesn't end a stroke. A key is known by its code, since its name can change while it's
// down.
pub type Grip = pointer(id: Int) | key(code: Text) | bare_click

pub var grip: Grip? = none

// The presses that came while the screen was settling, and are still down, oldest first.
var early_grips: List<Grip> = []

live is_pressed = @grip is not none or not @early_grips.is_empty()

// The brush moves only while it's held, and is held only while there's a feature to paint.
tested claim not flatter.running or @grip is not none
tested claim not @is_pressed or game.can_paint

// A press that is shorter than this leaves the feature as it is.
const hesitation = 200ms

// The time between touches. The brush gets quicker with each commission.
live pace = 50ms - 5ms * game.season.index

pub fn press(by: Grip) {
  if not game.can_paint { return }
  if screen.is_settling {
    @early_grips.push(by)
  } else if not @is_pressed {
    @grip = by
    flatter(hesitation)
  }
}

pub fn press_key(event: KeyEvent) {
  event.prevent_default()
  is_shortcut = event.ctrl or event.alt or event.meta
  if keys.is_press(event) and not is_shortcut { press(:key(event.code)) }
}

// An early press may be the second half of a double click, so it takes the brush only if it's still
// down when its first touch is due.
task heed_early_press {
  run while not @early_grips.is_empty()

  await until not screen.is_settling
  await sleep(hesitation)
  @grip = @early_grips.first()
  @early_grips.clear()
  flatter(0ms)
}

pub fn release(by: Grip) {
  @early_grips.retain(early => early != by)
  if @grip == by { end_stroke() }
}

// Some software sends a click with no press or release. One takes up the brush, and the next lets
// it go.
pub fn toggle() {
  if @grip == :bare_click {
    release(:bare_click)
  } else if not screen.is_settling {
    press(:bare_click)
  }
}

action flatter(delay: Duration) {
  restart if running

  await sleep(delay)
  var touches = 0
  while game.commission.portrait.can_flatter() {
    game.touch()
    touches += 1
    sound.brush(touches)
    await sleep(@pace)
  }
}

// Forgets every press. This is the only way that the brush comes to rest.
fn put_down() {
  flatter.stop()
  @grip = none
  @early_grips.clear()
}

fn end_stroke() {
  was_painting = @grip is not none
  put_down()
  if not was_painting { return }
  game.move_on()
  sound.lift()
  if game.commission.portrait.is_finished() { screen.settle() }
}

// A release in another window is never reported, so leaving the page counts as one.
task end_stroke_on_leaving {
  loop {
    await Window.wait_for(["blur", "visibilitychange"])
    end_stroke()
  }
}

// A page that gives way makes no more moves, so its stroke is dropped and not ended.
task drop_on_giving_way {
  run while game.has_given_way

  put_down()
}

// The right-click menu may swallow a release, wherever it opens.
task keep_menu_shut {
  window.on_contextmenu(event => if @is_pressed { event.prevent_default() })
}
