import random
import test_tabs { open_tab, wait }
import ./model { Tapes }
import ./puzzle { Garment }
import ./testing/moves { add_chain }

// A tooth's note goes by its shape's first letter, and the fanfare's four by their order.
fn note_name(frequency: F64, seconds: F64) -> Text {
  notes = [
    ("s", 523.25, 0.12),
    ("r", 659.25, 0.12),
    ("d", 783.99, 0.12),
    ("!", 110.0, 0.25),
    ("1", 523.25, 0.7),
    ("2", 659.25, 0.7),
    ("3", 783.99, 0.7),
    ("4", 1046.5, 0.7),
  ]

  notes.first_where(note => (note.1, note.2) == (frequency, seconds))?.0 else "?"
}

// Like a browser, it's silent until it's woken.
shared type Ear { is_awake: Bool = false, notes: List<(Moment, Text)> = [] }

Ear is Speaker {
  fn wake(edit self) { @is_awake = true }

  fn play(edit self, frequency: F64, seconds: F64, volume: F64) {
    if @is_awake and volume > 0.0 { @notes.push((Clock.now(), note_name(frequency, seconds))) }
  }
}

with test_tabs, Speaker = Ear {}

// The notes that start from now on, while the steps are taken and until all has gone quiet.
fn heard(steps: fn()) -> Text {
  wait(1ms)
  from = Clock.now()
  steps()
  wait(3s)
  Speaker.notes.filter(note => note.0 >= from).map(note => note.1).join("")
}

test "once the sound is turned off, no note starts" {
  tab = open_tab("/")
  expect heard(() => add_chain(tab, "A")) == "s"
  tab.click("Turn the sound off")
  expect heard(() => add_chain(tab, "B")) == "" and tab.is_visible("Zipped!")
}

test "a jam plays the low note, and only closing plays the fanfare" {
  tab = open_tab("/")
  expect heard(() => add_chain(tab, "A")) == "s"
  expect heard(() => add_chain(tab, "A")) == "!" and tab.is_visible("Jammed at tooth 2")
  expect heard(() => tab.click("Unjam")) == ""
  expect heard(() => add_chain(tab, "B")) == "rdr1234" and tab.is_visible("Zipped!")
}

test "turning the sound off just after the zipper closes keeps the fanfare from starting" {
  tab = open_tab("/")
  add_chain(tab, "AB")
  wait(300ms)
  tab.click("Turn the sound off")
  expect heard(() => {}) == ""
}

// Either tab may work the switch, and the pauses let that fall in the middle of any tune.
test "whenever the sound is turned off, nothing starts until it's on again" {
  set_time_limit(480s)
  var rng = random.new(each(0..4))
  tabs = [open_tab("/"), open_tab("/?puzzle=jeans")]
  for _ in 0..12 {
    if tabs[0].is_enabled("Start over") { tabs[0].click("Start over") }
    add_chain(tabs[0], ["A", "AA", "AB", "ba"][rng.below(4)])
    wait(Duration.from_ms(rng.below(1000)))
    tabs[rng.below(2)].click("Turn the sound off")
    key = ["a", "b", "t", "backspace", "ctrl+z"][rng.below(5)]
    expect heard(() => tabs[0].press(key)) == ""
    tabs[rng.below(2)].click("Turn the sound on")
  }
}

test "a slider that jumps, for someone who has asked for less motion, still plays each pair" {
  tab = open_tab("/")
  tab.set_reduced_motion(true)
  expect heard(() => add_chain(tab, "A")) == "s"
  expect heard(() => add_chain(tab, "B")) == "rdr1234"
}

// Undo brings back the whole chain at once, so the slider starts up it at its fastest.
test "however fast the slider climbs, each pair is played once and in order" {
  set_time_limit(120s)
  garment = each(Garment.jeans, :parka, :circus)
  (frame_rate, jumps) = each((60, false), (20, false), (60, true))
  tab = open_tab("/?puzzle={garment.name}")
  tab.set_frame_rate(frame_rate)
  tab.set_reduced_motion(jumps)
  chain = garment.solution[..garment.solution.size - 1]
  tapes = Tapes(garment.set, chain)
  tune = tapes.left[..tapes.joined()]
  expect heard(() => add_chain(tab, chain)) == tune
  expect heard(() => tab.click("Start over")) == ""
  expect heard(() => tab.click("Undo")) == tune
}

test "the top has its own tune and jam, and switching ends plays nothing" {
  tab = open_tab("/?puzzle=hoodie")
  expect heard(() => add_chain(tab, "BA")) == "rs"
  expect heard(() => tab.click("Top")) == ""
  expect heard(() => add_chain(tab, "bab")) == "rsr"
  expect heard(() => add_chain(tab, "B")) == "!"
  expect heard(() => tab.click("Bottom")) == ""
  expect heard(() => add_chain(tab, "B")) == "r"
  expect heard(() => tab.click("Top")) == ""
}

test "closing at the top plays the rest of the bottom slider's climb, and the fanfare" {
  tab = open_tab("/")
  expect heard(() => add_chain(tab, "A")) == "s"
  tab.click("Top")
  expect heard(() => add_chain(tab, "B")) == "rdr1234"
}
