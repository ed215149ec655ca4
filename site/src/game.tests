// What each kind of step does to the picked letter, the hint and the focus.
import test_tabs { BrowserTab, css, open_tab }
import ./testing/moves { add_chain, add_halves }
import ./testing/reading { chosen_end, listed_chain, listed_halves }

with test_tabs

const picked_letter = css(".letter[aria-pressed=true]")

fn shown_hint(tab: BrowserTab) -> Text { tab.texts(css(".tip")).join("") }

test "a picked letter stays picked through a drag and a Turn, until it's removed" {
  tab = open_tab("/?puzzle=hoodie")
  add_chain(tab, "BAC")
  tab.click("Segment 1: B")
  tab.drag("Segment 3: C", "Segment 1: B")
  expect listed_chain(tab) == "CBA" and tab.name_of(picked_letter) == "Segment 2: B"
  tab.click("Turn")
  expect listed_chain(tab) == "CbA" and tab.name_of(picked_letter) == "Segment 2: B turned"
  tab.click("Remove")
  expect listed_chain(tab) == "CA" and tab.count(picked_letter) == 0
}

test "a key with nothing to do leaves the hint and the picked letter, but the other end doesn't" {
  hint = "Try B. It can close in 7 more."
  tab = open_tab("/?puzzle=hoodie")
  add_halves(tab, "BA b")
  tab.click("Bottom")
  tab.click("Hint")
  expect shown_hint(tab) == hint
  tab.click("Segment 1: B")
  for key in ["j", "ctrl+shift+z"] { tab.press(key) }
  expect shown_hint(tab) == hint and tab.name_of(picked_letter) == "Segment 1: B"
  tab.click("Segment 3: B turned")
  expect chosen_end(tab) == "Top" and tab.name_of(picked_letter) == "Segment 3: B turned"
  expect shown_hint(tab) == ""
}

test "a Mirror that changes nothing lets go of the hint and the picked letter, but is no step" {
  tab = open_tab("/?puzzle=hoodie")
  add_chain(tab, "BA")
  tab.press("m")
  expect listed_halves(tab) == "BA ab"
  tab.click("Segment 1: B")
  tab.click("Hint")
  expect shown_hint(tab) != "" and tab.count(picked_letter) == 1
  tab.press("m")
  expect listed_halves(tab) == "BA ab" and shown_hint(tab) == "" and tab.count(picked_letter) == 0
  tab.click("Undo")
  expect listed_halves(tab) == "BA "
}

// Undo may have brought the win back, and so not have moved the focus either.
test "a Cut that keeps the zipper closed leaves the focus where it is" {
  tab = open_tab("/?puzzle=hoodie")
  add_chain(tab, "BABaBcbaBAbab")
  expect tab.is_focused("Next puzzle")
  tab.focus("Puzzles")
  if each(false, true) {
    for key in ["backspace", "ctrl+z"] { tab.press(key) }
  }

  tab.press("x")
  expect listed_chain(tab) == "BABaBcbab" and tab.is_focused("Puzzles")
}

test "closing the last puzzle puts the focus on More puzzles, and closing it by Redo doesn't" {
  set_time_limit(120s)
  tab = open_tab("/?puzzle=circus")
  add_chain(tab, "bAcAbbAABaaBBbAAbbaBBabABbA")
  tab.press("m")
  expect tab.is_visible("Zipped!") and tab.is_focused("More puzzles")
  tab.focus("Workshop")
  tab.press("ctrl+z")
  expect not tab.is_visible("Zipped!")
  tab.press("ctrl+shift+z")
  expect tab.is_visible("Zipped!") and tab.is_focused("Workshop")
}
