// The zipper's sounds. Each shape has its own note, so a chain plays a tune as the slider climbs.
import ./saved
import ./segment { Tooth }
import ./speaker { Speaker }
import ./zipper { State }

fn is_muted() -> Bool { saved.settings.is_muted }

pub fn wake() {
  if is_muted() { return }
  Speaker.wake()
}

table pitch(tooth: Tooth) -> F64 {
  :square  => 523.25
  :round   => 659.25
  :diamond => 783.99
}

pub fn tooth(passed: Tooth) { pluck(pitch(passed), seconds: 0.12) }

// The sound of a step that leaves the player's half in this state.
pub fn announce(state: State) {
  wake()
  match state {
    :jammed(_, _) => pluck(110.0, seconds: 0.25, volume: 0.25)
    :closed => fanfare()
    :empty | :open(_, _) => {}
  }
}

// Each note waits here and not in the browser, so that the switch can still stop it.
action fanfare() {
  overlap if running

  await sleep(700ms)
  for frequency in [523.25, 659.25, 783.99, 1046.5] {
    pluck(frequency, seconds: 0.7)
    await sleep(80ms)
  }
}

fn pluck(frequency: F64, seconds: F64, volume: F64 = 0.07) {
  // Nothing starts to sound while the sound is off.
  claim before Speaker.play { last is_muted() returned false }

  if is_muted() { return }
  Speaker.play(frequency, seconds, volume)
}
