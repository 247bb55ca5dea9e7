// A key that was already down when the screen appeared does nothing, whether it repeats or is let
// go. Otherwise it would act on whichever button had taken the focus.

// The codes of the keys that went down on this screen, and are still down.
var fresh = Set<Text>()

pub fn begin_screen() { @fresh.clear() }

// Only a key's first going down is a press. One that was already down sends nothing but repeats.
pub fn is_press(event: KeyEvent) -> Bool { not event.repeat }

pub fn hear_down(event: KeyEvent) {
  if is_press(event) {
    _ = @fresh.add(event.code)
  } else if event.key == "Enter" or not @fresh.has(event.code) {
    // Each repeat of Enter would be another press, even on the same screen.
    event.prevent_default()
  }
}

pub fn hear_up(event: KeyEvent) {
  if not @fresh.swap_remove(event.code) { event.prevent_default() }
}
