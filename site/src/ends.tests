import test_tabs { BrowserTab, css, open_tab }
import ./puzzle { Garment }
import ./testing/moves { add_chain, add_halves }
import ./testing/reading { chosen_end, listed_halves, row_of_teeth }
import ./testing/saves { store_attempt }

with test_tabs

fn expect_at(tab: BrowserTab, end: Str, halves: Str) {
  expect chosen_end(tab) == end and listed_halves(tab) == halves
}

test "the top grows downward, and has a tail of its own" {
  tab = open_tab("/?puzzle=hoodie")
  expect_at(tab, "Bottom", " ")
  tab.click("Top")
  expect tab.is_visible("Teeth are read from the top down.") and tab.is_disabled("Undo")
  add_chain(tab, "ba")
  expect_at(tab, "Top", " ab")
  add_chain(tab, "b")
  expect tab.is_visible("The left tape needs 5 teeth") and row_of_teeth(tab, ".reading") == "ddrsr"
  tab.press("s")
  expect tab.is_visible("Pick a segment to begin.")
    and tab.is_disabled("Turn")
    and tab.is_disabled("Remove")
    and tab.is_enabled("Start over")
}

test "a jam at the top is counted from there, and Unjam takes it back" {
  tab = open_tab("/?puzzle=hoodie")
  add_halves(tab, "B Ab")
  expect tab.is_visible("Jammed at tooth 2 from the top")
    and tab.is_visible("It's diamond against square.")
  tab.click("Unjam")
  expect_at(tab, "Top", "B b")
}

test "a hint at either end names the missing segment, and one Undo opens the halves again" {
  tab = open_tab("/?puzzle=hoodie")
  add_halves(tab, "BABaB bab")
  for end in ["Bottom", "Top"] {
    tab.click(end)
    expect tab.texts(css(".tip")) == [""]
    tab.click("Hint")
    expect tab.is_visible("C turned closes it.") and tab.texts(css(".hinted")) == ["C turned"]
  }

  tab.click("Add it")
  expect tab.is_visible("Zipped!") and tab.is_visible("All 17 pairs of teeth match.")
  expect tab.is_visible("★ Shortest known") and tab.is_visible("Shortest known: 9 · Your best: 9")
  tab.press("s")
  expect_at(tab, "Bottom", "BABaBcbab ")
  expect tab.is_disabled("Top") and tab.count(css(".gap")) == 0

  tab.click("Undo")
  expect_at(tab, "Top", "BABaB bab")
  expect tab.is_visible("Shortest known: 9 · Your best: 9") and tab.is_visible(css(".gap"))
  tab.click("Redo")
  expect_at(tab, "Bottom", "BABaBcbab ")
}

test "a hint at the top takes back from the top" {
  tab = open_tab("/?puzzle=hoodie")
  add_halves(tab, "BA AAb")
  tab.click("Hint")
  expect tab.is_visible("This chain can never close. There's a way on if you take back 2.")
  tab.click("Take back")
  expect_at(tab, "Top", "BA b")
}

test "a top that closes by itself becomes the chain, and the bottom is dropped" {
  tab = open_tab("/")
  add_halves(tab, "b B")
  expect tab.is_visible("The left tape needs 2 teeth")
  add_chain(tab, "A")
  expect_at(tab, "Bottom", "AB ")
  expect tab.is_visible("Zipped!") and tab.is_visible("Shortest known: 2 · Your best: 2")
  tab.click("Undo")
  expect_at(tab, "Top", "b B")
}

test "Undo and Redo go to the end where each step was made" {
  tab = open_tab("/?puzzle=hoodie")
  add_halves(tab, "B b")
  tab.click("Bottom")
  for (button, end, halves) in [
    ("Undo", "Top", "B "),
    ("Undo", "Bottom", " "),
    ("Redo", "Bottom", "B "),
    ("Redo", "Top", "B b"),
  ] {
    tab.click(button)
    expect_at(tab, end, halves)
  }
}

test "two tabs share both halves, and each keeps its own end" {
  first = open_tab("/?puzzle=hoodie")
  add_halves(first, "BABa bab")
  second = open_tab("/?puzzle=hoodie")
  expect_at(second, "Bottom", "BABa bab")
  first.click("Remove")
  expect_at(first, "Top", "BABa ab")
  expect_at(second, "Bottom", "BABa ab")
  first.click("Start over")
  expect_at(first, "Top", " ")
  expect_at(second, "Bottom", " ")
  first.click("Undo")
  expect_at(first, "Top", "BABa ab")
  expect_at(second, "Bottom", "BABa ab")

  // That step was made at the top, though not in this tab.
  second.click("Undo")
  expect_at(second, "Top", " ")
}

test "a tab at the top goes to the bottom when another closes the zipper" {
  first = open_tab("/?puzzle=purse")
  add_halves(first, " B")
  add_chain(open_tab("/?puzzle=purse"), "A")
  expect_at(first, "Bottom", "AB ")
  expect first.is_visible("Zipped!")
}

test "a save from before there were halves opens as the bottom, with its best" {
  tab = open_tab("/?puzzle=purse")
  store_attempt(tab, Garment.purse.set, bottom: "A", best: "AB")
  tab.reload()
  expect_at(tab, "Bottom", "A ")
  expect tab.is_visible("Shortest known: 2 · Your best: 2")
}

test "saved halves that should have become one are opened as one" {
  (bottom, top) = each(("A", "B"), ("AB", "b"), ("b", "AB"))
  tab = open_tab("/?puzzle=purse")
  store_attempt(tab, Garment.purse.set, bottom: bottom, top: top)
  tab.reload()
  expect_at(tab, "Bottom", "AB ")
  expect tab.is_visible("Zipped!") and tab.is_disabled("Undo")
}

test "halves that have gone past a meeting are joined, though one has jammed since" {
  tab = open_tab("/?puzzle=hoodie")
  add_halves(tab, "BABaBa bab")
  expect not tab.is_visible("Join")
  add_chain(tab, "c")
  expect tab.is_visible("The bottom is jammed.") and tab.is_visible("Your first 5 meet your last 4")
  expect not tab.is_visible("Zipped!") and tab.texts(css(".record")) == ["Shortest known: 9"]
  tab.click("Join")
  expect_at(tab, "Bottom", "BABaBcbab ")
  expect tab.is_visible("Shortest known: 9 · Your best: 9") and not tab.is_visible("Join")

  tab.click("Undo")
  expect_at(tab, "Top", "BABaBa cbab")
  tab.click("Bottom")
  expect tab.is_visible("Jammed at tooth 7") and tab.is_visible("Join")
  tab.click("Unjam")
  expect_at(tab, "Bottom", "BABaBcbab ")
  expect tab.is_visible("Zipped!")
}

test "Join gives the shortest meeting, and on a tie the one with more of the bottom" {
  (set, halves, offer, chain) = each(
    ("r-rr", "AAAA aa", "Your first 1 meets your last 1", "Aa "),
    ("r-rr.rr-rrr.r-rrr", "CaC ba", "Your first 2 meet your last 1", "Caa "),
  )
  tab = open_tab("/?set={set}")
  add_halves(tab, halves)
  expect tab.is_visible(offer)
  tab.click("Join")
  expect_at(tab, "Bottom", chain)
  expect tab.is_visible("Zipped!")
}

test "Mirror closes Big top from its first 27 segments, and one Undo gives them back" {
  set_time_limit(120s)
  half = "bAcAbbAABaaBBbAAbbaBBabABbA"
  tab = open_tab("/?puzzle=circus")
  add_chain(tab, half)
  tab.click("Mirror")
  expect tab.is_visible("All 109 pairs of teeth match.") and tab.is_visible("54 segments")
  expect tab.is_disabled("Mirror") and tab.is_disabled("Top")
  tab.press("m")
  tab.click("Undo")
  expect_at(tab, "Bottom", "{half} ")
}

test "Mirror replaces the other half from either end, and leaves the player where they are" {
  tab = open_tab("/?puzzle=hoodie")
  add_halves(tab, " CC")
  tab.click("Bottom")
  tab.press("m")
  expect tab.is_disabled("Mirror") and listed_halves(tab) == " CC"
  add_chain(tab, "BABa")
  tab.click("Mirror")
  expect_at(tab, "Bottom", "BABa Abab")
  for key in ["s", "backspace", "m"] { tab.press(key) }
  expect_at(tab, "Top", "BAB bab")

  // The second Mirror changes nothing, so it's no step.
  for key in ["m", "s", "ctrl+z"] { tab.press(key) }
  expect_at(tab, "Top", "BABa bab")
}

test "keys still work once the button that has the focus is disabled" {
  tab = open_tab("/?puzzle=hoodie")
  add_chain(tab, "B")
  tab.click("Mirror")
  for key in ["backspace", "a"] { tab.press(key) }
  expect_at(tab, "Bottom", "A b")
}
