// The browser's audio. It's behind a port, so that a test can hear what's played.
import browser

pub port Speaker {
  wake()

  // The note starts at once.
  play(frequency: F64, seconds: F64, volume: F64)
}

// A browser allows sound only after a click or a key press, so this is made at the first of those.
var audio: AudioContext? = none

pub data WebAudio {}

pub WebAudio is Speaker {
  fn wake(self) {
    if speaker.audio is none and window.supports("AudioContext") { speaker.audio = AudioContext() }
  }

  fn play(self, frequency: F64, seconds: F64, volume: F64) {
    context = speaker.audio else return
    start = context.current_time
    tone = OscillatorNode(context, frequency: frequency, type: :triangle)
    fade = GainNode(context)
    fade.gain.set_value_at_time(volume, start)
    fade.gain.exponential_ramp_to_value_at_time(0.001, start + seconds)
    tone.connect(fade)
    fade.connect(context.destination)
    tone.start(start)
    tone.stop(start + seconds)
  }
}
