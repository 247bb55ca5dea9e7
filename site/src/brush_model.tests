// Two keys, the mouse, bare clicks and the modifiers are used in any order, beside a plain model.
import random
import test_tabs { BrowserTab, wait }
import ./playing { brush_button, enter_studio, gains }

with test_tabs

type Hand = space | enter | mouse | software
type Modifier = ctrl | alt | meta

// A hand that is up goes down, and one that is down comes up. Software just sends a click.
type Step = toggle(Hand) | toggle_with(Modifier, Hand) | blink | linger | dwell | look_away
type Steps = List<Step> where it.size <= 24

// The README's account of holding and letting go, from the moment that season 1's studio appears.
type Model {
  screen_ms: Int = 0,
  down: Set<Hand> = Set(),
  early: List<Hand> = [],
  holder: Hand? = none,
  held_ms: Int = 0,
  fixed: List<Int> = [],
}

// How far each of Prince Fenwick's features is from the ideal.
const room = [59, 67, 68, 64, 57, 61]

fn Model.touches(self) -> Int {
  if @holder is none or @held_ms < 200 { return 0 }
  min(1 + (@held_ms - 200) / 50, room[@fixed.size])
}

fn Model.take_up(edit self, hand: Hand) {
  if @holder is not none or not @early.is_empty() { return }
  @holder = hand
  @held_ms = 0
}

fn Model.let_go(edit self) {
  if @holder is none { return }
  @fixed.push(@touches())
  @holder = none
}

fn Model.toggle(edit self, hand: Hand, is_modified: Bool) {
  if hand == :software {
    if @holder == hand { @let_go() } else if @screen_ms >= 400 { @take_up(hand) }
  } else if @down.has(hand) {
    _ = @down.swap_remove(hand)
    @early.retain(other => other != hand)
    if @holder == hand { @let_go() }
  } else {
    _ = @down.add(hand)
    if is_modified and hand != :mouse { return }
    if @screen_ms < 400 { @early.push(hand) } else { @take_up(hand) }
  }
}

// An early press that lasts until 600 ms is as good as one that was made at 400 ms.
fn Model.pass(edit self, ms: Int) {
  @screen_ms += ms
  @held_ms += ms
  if @screen_ms >= 600 and not @early.is_empty() {
    @holder = @early[0]
    @held_ms = @screen_ms - 400
    @early.clear()
  }
}

// A real mouse needs Chromium, which is slow. Otherwise the button is just sent its events.
fn move(tab: BrowserTab, hand: Hand, is_down: Bool, has_real_mouse: Bool) {
  match hand {
    :mouse if has_real_mouse => if is_down { tab.pointer_down() } else { tab.pointer_up() }
    :mouse if is_down => tab.fire_event(brush_button, "pointerdown")
    :mouse => {
      tab.fire_event(brush_button, "pointerup")
      if tab.is_visible(brush_button) { tab.fire_event(brush_button, "click") }
    }
    :software => tab.fire_event(brush_button, "click")
    else => if is_down { tab.key_down(hand.name) } else { tab.key_up(hand.name) }
  }
}

fn compare_with_model(steps: [Step], has_real_mouse: Bool) {
  tab = enter_studio()
  tab.hover(brush_button)
  var model = Model {}
  for step in steps {
    match step {
      :toggle(hand) => {
        model.toggle(hand, false)
        move(tab, hand, model.down.has(hand), has_real_mouse)
      }
      :toggle_with(modifier, hand) => {
        model.toggle(hand, true)
        tab.key_down(modifier.name)
        move(tab, hand, model.down.has(hand), has_real_mouse)
        tab.key_up(modifier.name)
      }
      :look_away => {
        model.let_go()
        model.early.clear()
        tab.hide()
        tab.show()
      }
      else => {
        // The odd millisecond keeps a step from coming at the same moment as a touch.
        ms = match step {
          :blink => 151
          :linger => 401
          else => 3001
        }

        model.pass(ms)
        wait(Duration.from_ms(ms))
      }
    }

    is_finished = model.fixed.size == 6
    shown = if is_finished { model.fixed } else { model.fixed + [model.touches()] }
    expect gains(tab) == shown.map(touches => "+{touches}")
    expect tab.is_visible("Fee: {25 + shown.sum()} crowns")
    if is_finished { break }
  }
}

test "keys, the mouse and bare clicks, in any order, paint what a plain model does" (steps: Steps) {
  set_time_limit(120s)
  compare_with_model(steps, false)
}

test "keys, a real mouse and bare clicks, in any order, paint what a plain model does" {
  set_time_limit(120s)
  kinds: List<Step> = [
    :toggle(:space), :toggle(:enter), :toggle(:mouse), :toggle(:software),
    :toggle_with(:ctrl, :space), :toggle_with(:alt, :enter), :blink, :linger, :dwell, :look_away,
  ]
  var rng = random.new(each(0..8))
  compare_with_model(List.filled_by(24, _ => kinds[rng.below(kinds.size)]), true)
}
