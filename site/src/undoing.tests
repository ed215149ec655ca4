// Undo and Redo stay under the player's hand, whatever they bring back.
import test_tabs { BrowserTab, css, open_tab, role }
import ./devices { open_window, scroll_to_end, tap_spot }
import ./reading { add_chain, listed_chain }

with test_tabs

const undo = role(:button, "Undo")
const redo = role(:button, "Redo")

test "Enter on Undo or Redo goes through a win, and keeps the focus and the puzzle" {
  tab = open_tab("/?puzzle=purse")
  add_chain(tab, "AB")
  tab.click("Remove")
  add_chain(tab, "AbA")
  for (button, chains) in [
    (undo, ["AAb", "AA", "A", "AB", "A"]),
    (redo, ["AB", "A", "AA", "AAb", "AAbA"]),
  ] {
    tab.focus(button)
    for chain in chains {
      tab.press("enter")
      expect listed_chain(tab) == chain and tab.is_visible("Zipped!") == (chain == "AB")
      expect tab.is_focused(button) and tab.address() == "/?puzzle=purse"
    }
  }

  expect tab.texts(css(".record")) == ["Shortest known: 2 · Your best: 2"]
}

test "on a phone, Undo is still under the finger when it has brought back a win" {
  tab = open_window("/?puzzle=backpack", 360, 640, has_touch: true)
  add_chain(tab, "cABaDcddCaC")
  scroll_to_end(tab)
  tab.tap("Remove")
  spot = tab.bounding_box(undo)
  tap_spot(tab, spot)
  expect tab.is_visible("Zipped!") and tab.bounding_box(undo) == spot
  tap_spot(tab, spot)
  expect listed_chain(tab) == "cABaDcddCa"
}

test "closing the zipper from the tray puts the focus on Next puzzle, even after an Undo" {
  tab = open_tab("/?puzzle=purse")
  add_chain(tab, "A")
  for _ in 0..2 {
    tab.press_in("Add B", "enter")
    expect tab.is_visible("Zipped!") and tab.is_focused("Next puzzle")
    tab.click(undo)
  }
}

test "a puzzle that's opened closed has the focus on Next puzzle, and nothing to undo" {
  tab = open_tab("/?puzzle=purse")
  add_chain(tab, "AB")
  tab.reload()
  expect tab.is_focused("Next puzzle") and tab.is_disabled(undo)
}
