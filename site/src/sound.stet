// The zipper's sounds. Each shape has its own note, so a chain plays a tune as the slider climbs.
import browser
import ./saved
import ./segment { Tooth }

// A browser allows sound only after a click or a key press, so this is made at the first of those.
var audio: AudioContext? = none

pub fn wake() {
  if saved.settings.is_muted { return }
  if @audio is none and window.supports("AudioContext") { @audio = AudioContext() }
}

table pitch(tooth: Tooth) -> F64 {
  :square  => 523.25
  :round   => 659.25
  :diamond => 783.99
}

pub fn tooth(passed: Tooth) { pluck(pitch(passed), seconds: 0.12) }

pub fn jam() { pluck(110.0, seconds: 0.25, volume: 0.25) }

pub fn fanfare() {
  for i, frequency in [523.25, 659.25, 783.99, 1046.5] {
    pluck(frequency, seconds: 0.7, delay: 0.7 + 0.08 * F64(i))
  }
}

fn pluck(frequency: F64, seconds: F64, delay: F64 = 0.0, volume: F64 = 0.07) {
  if saved.settings.is_muted { return }
  context = @audio else return
  start = context.current_time + delay
  tone = OscillatorNode(context, frequency: frequency, type: :triangle)
  fade = GainNode(context)
  fade.gain.set_value_at_time(volume, start)
  fade.gain.exponential_ramp_to_value_at_time(0.001, start + seconds)
  tone.connect(fade)
  fade.connect(context.destination)
  tone.start(start)
  tone.stop(start + seconds)
}
