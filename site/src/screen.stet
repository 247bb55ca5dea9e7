// For a moment after a screen appears, it acts on no presses. Otherwise a double click could skip a
// wedding, or spend the first feature of the next portrait.
import ./keys

pub live is_settling = settle.running

pub action settle() {
  restart if running

  keys.begin_screen()
  await sleep(400ms)
}
