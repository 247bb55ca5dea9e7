// A lute that climbs with the brush, and a band for the wedding.
import browser
import storage

pub live is_on = storage.slot("sound", true, shows_notice: false)

// A browser allows sound only after a click or a key press, so this is made for the first note.
var audio: AudioContext? = none

// Pitches are in semitones above middle C.
const major_scale = [0, 2, 4, 5, 7, 9, 11]
const touches_per_note = 4

pub fn toggle() { @is_on.set(not @is_on.value) }

// `touches` is how many the current feature has had.
pub fn brush(touches: Int) {
  if touches % touches_per_note != 1 { return }
  step = touches / touches_per_note
  pluck(12 * (step / 7) + major_scale[step % 7] - 5, length: 0.35)
}

pub fn lift() { pluck(-17, length: 0.25) }
pub fn peer(count: Int) { pluck(count - 10, length: 0.5) }

pub fn wedding(is_happy: Bool) {
  // The wedding march begins the same way for anyone, but loses heart for the wrong person.
  tune = if is_happy { [7, 12, 12, 12, 16, 19] } else { [7, 12, 12, 11, 10, 3] }
  for i, delay in [0.0, 0.4, 0.7, 0.8, 1.3, 1.7] {
    pluck(tune[i], delay: delay, length: 1.0)
    pluck(tune[i] - 12, delay: delay, length: 1.0)
  }
}

// The delay and the length are in seconds.
fn pluck(pitch: Int, delay: F64 = 0.0, length: F64 = 0.5) {
  if not @is_on.value { return }
  if @audio is none and window.supports("AudioContext") { @audio = AudioContext() }
  context = @audio else return
  start = context.current_time + delay
  tone = OscillatorNode(context, frequency: 261.63 * 2.0.pow(F64(pitch) / 12.0), type: :triangle)
  volume = GainNode(context)
  volume.gain.set_value_at_time(0.12, start)
  volume.gain.exponential_ramp_to_value_at_time(0.001, start + length)
  tone.connect(volume)
  volume.connect(context.destination)
  tone.start(start)
  tone.stop(start + length)
}
