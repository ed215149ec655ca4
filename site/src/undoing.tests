// Undo and Redo stay under the player's hand, whatever they bring back.
import random
import test_tabs { BrowserTab, css, open_tab, role }
import ./model { letters_of }
import ./puzzle { Garment }
import ./testing/devices { open_muted_window }
import ./testing/moves { add_chain, key_for, scroll_to_end, tap_spot }
import ./testing/reading { listed_chain, listed_halves }

with test_tabs

const undo = role(:button, "Undo")
const redo = role(:button, "Redo")

test "Enter on Undo or Redo goes through a win, and keeps the focus and the puzzle" {
  tab = open_tab("/?puzzle=purse")
  add_chain(tab, "AB")
  tab.click("Remove")
  add_chain(tab, "AbA")
  for (button, chains) in [
    (undo, ["AAb", "AA", "A", "AB", "A"]),
    (redo, ["AB", "A", "AA", "AAb", "AAbA"]),
  ] {
    tab.focus(button)
    for chain in chains {
      tab.press("enter")
      expect listed_chain(tab) == chain and tab.is_visible("Zipped!") == (chain == "AB")
      expect tab.is_focused(button) and tab.address() == "/?puzzle=purse"
    }
  }

  expect tab.texts(css(".record")) == ["Shortest known: 2 · Your best: 2"]
}

test "on a phone, Undo is still under the finger when it has brought back a win" {
  tab = open_muted_window("/?puzzle=backpack", 360, 640, has_touch: true)
  add_chain(tab, "cABaDcddCaC")
  scroll_to_end(tab)
  tab.tap("Remove")
  spot = tab.bounding_box(undo)
  tap_spot(tab, spot)
  expect tab.is_visible("Zipped!") and tab.bounding_box(undo) == spot
  tap_spot(tab, spot)
  expect listed_chain(tab) == "cABaDcddCa"
}

test "closing the zipper from the tray puts the focus on Next puzzle, even after an Undo" {
  tab = open_tab("/?puzzle=purse")
  add_chain(tab, "A")
  for _ in 0..2 {
    tab.press_in("Add B", "enter")
    expect tab.is_visible("Zipped!") and tab.is_focused("Next puzzle")
    tab.click(undo)
  }
}

test "a puzzle that's opened closed has the focus on Next puzzle, and nothing to undo" {
  tab = open_tab("/?puzzle=purse")
  add_chain(tab, "AB")
  tab.reload()
  expect tab.is_focused("Next puzzle") and tab.is_disabled(undo)
}

// Closes the puzzle, and then strays from there at random. Returns the halves after each step.
fn play_at_random(tab: BrowserTab, garment: Garment, edit rng: random.Rng) -> List<Text> {
  choices = letters_of(garment.set).map(key_for) + ["backspace", "t", "s", "s", "m", "j", "x", "h"]
  var keys = garment.solution.bytes.map(code => key_for("{Char(code)}")) + ["t", "t", "backspace"]
  for _ in 0..12 { keys.push(choices[rng.below(choices.size)]) }

  var shown: List<Text> = [" "]
  for key in keys {
    tab.press(key)
    halves = listed_halves(tab)
    if shown.last() != halves { shown.push(halves) }
  }

  shown
}

// Taps one spot for each of `steps`, and once too often.
fn expect_steps(tab: BrowserTab, button: Str, steps: [Text]) {
  address = tab.address()
  tab.focus(button)
  spot = tab.bounding_box(button)
  for halves in steps + steps[steps.size - 1..] {
    tap_spot(tab, spot)
    expect tab.address() == address and listed_halves(tab) == halves
    expect tab.is_focused(button) and tab.bounding_box(button) == spot
  }

  expect tab.is_disabled(button)
}

test "in any window, Undo and Redo go through every step of a game, and never move" {
  set_time_limit(240s)
  (garment, width, height, has_touch) = each(
    (Garment.backpack, 320, 568, true),
    (Garment.hoodie, 320, 568, false),
    (Garment.jeans, 360, 640, true),
    (Garment.hoodie, 412, 915, true),
    (Garment.backpack, 568, 320, true),
    (Garment.cushion, 600, 520, false),
    (Garment.hoodie, 683, 625, true),
    (Garment.purse, 1280, 800, false),
  )
  var rng = random.new(width + height)

  // The phone is turned after the game, so each step comes back in a window where it hasn't been.
  tab = open_muted_window("/?puzzle={garment.name}", height, width, has_touch)
  tab.set_frame_rate(10)
  shown = play_at_random(tab, garment, edit rng)
  tab.resize(width, height)
  if tab.is_visible("Hint") { tab.press("h") }
  scroll_to_end(tab)
  expect_steps(tab, undo, shown[..shown.size - 1].reversed())
  tab.scroll_by(css(".controls"), 0.0, -10000.0)
  expect_steps(tab, redo, shown[1..])
}

test "the keys for Undo and Redo leave the focus alone, here and in another tab" {
  tab = open_tab("/?puzzle=purse")
  add_chain(tab, "AB")
  tab.click("Remove")
  other = open_tab("/?puzzle=purse")
  for each_tab in [tab, other] { each_tab.focus("Puzzles") }
  for (key, chain) in [("ctrl+z", "AB"), ("ctrl+z", "A"), ("ctrl+shift+z", "AB")] {
    tab.press(key)
    for each_tab in [tab, other] {
      expect listed_chain(each_tab) == chain and each_tab.is_focused("Puzzles")
    }
  }
}

test "the workshop's Undo and Redo keep the focus when they run out" {
  tab = open_tab("/?workshop=r-dd")
  tab.click("Lengthen A's right tape")
  for button in [undo, redo] {
    tab.focus(button)
    for _ in 0..4 { tab.press("enter") }
    expect tab.is_focused(button) and tab.is_disabled(button)
  }

  expect tab.address() == "/?workshop=r-ddr"
}
