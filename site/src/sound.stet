// The game's sounds, which are all synthesized.
import browser
import storage

live muted = storage.slot("shorelines-of-titan.muted", false)
pub live is_muted = @muted.value

// A browser allows sound only after a click or a key press, so this is made for the first note.
var audio: AudioContext? = none

pub fn toggle() { @muted.set(not @is_muted) }

fn speaker() -> AudioContext? {
  if @is_muted { return none }
  if @audio is none and window.supports("AudioContext") { @audio = AudioContext() }
  @audio
}

// The notes of a pentatonic scale, in semitones, so that any of them sound well together.
const scale = [0, 2, 4, 7, 9, 12, 14, 16, 19]

// Each letter of a word is a note higher than the one before.
pub fn pick(position: Size) { ring(scale[position], 0.0, 0.25) }

pub fn refuse() { ring(-13, 0.0, 0.2) }
pub fn build() { ring_in_turn([-12, -5], 0.0) }
pub fn sample() { ring_in_turn([12, 19], 0.05) }
pub fn succeed() { ring_in_turn([0, 4, 7, 12, 16, 19, 24], 0.3) }
pub fn lose() { ring_in_turn([-2, -5, -9, -14], 0.3) }

fn ring_in_turn(notes: [Int], delay: F64) {
  for at, semitones in notes { ring(semitones, delay + F64(at) * 0.12, 0.9) }
}

fn ring(semitones: Int, delay: F64, seconds: F64, loudness: F64 = 0.1) {
  context = speaker() else return
  start = context.current_time + delay
  tone = OscillatorNode(context, frequency: 330.0 * (F64(semitones) / 12.0).exp2(), type: :sine)
  tone.connect(fader(context, start, seconds, loudness))
  tone.start(start)
  tone.stop(start + seconds)
}

// Rain is a patter of short high notes, one for each unit.
pub fn rain(units: Int, seconds: F64) {
  for drop in 0..units {
    delay = seconds * F64(drop) / F64(units) + F64(Random.below(50)) / 1000.0
    ring(14 + Random.below(14), delay, 0.06, loudness: 0.03)
  }
}

// Returns a way to the speakers that swells quickly and then dies away.
fn fader(context: AudioContext, start: F64, seconds: F64, loudness: F64) -> GainNode {
  volume = GainNode(context)
  volume.gain.set_value_at_time(0.0001, start)
  volume.gain.exponential_ramp_to_value_at_time(loudness, start + 0.008)
  volume.gain.exponential_ramp_to_value_at_time(0.0001, start + seconds)
  volume.connect(context.destination)
  volume
}
