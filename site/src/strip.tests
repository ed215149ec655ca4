import test_tabs { css, open_tab, wait }
import ./testing/devices { open_muted }
import ./testing/moves { add_chain, add_halves }
import ./testing/reading { chosen_end, drawn_teeth, listed_chain, listed_halves, slider_height }

with test_tabs

test "Turn and Remove act on the last segment unless another is selected" {
  tab = open_tab("/")
  expect tab.is_disabled("Turn") and tab.is_disabled("Remove")
  add_chain(tab, "BBA")
  tab.click("Turn")
  expect listed_chain(tab) == "BBa" and tab.is_visible("3 segments")
  tab.click("Segment 1: B")
  tab.click("Turn")
  expect listed_chain(tab) == "bBa"
  tab.click("Remove")
  expect listed_chain(tab) == "Ba"
  tab.click("Remove")
  expect listed_chain(tab) == "B" and tab.is_visible("1 segment")
}

test "a change in the middle of the chain can close the zipper" {
  tab = open_tab("/")
  add_chain(tab, "AAB")
  tab.click("Segment 2: A")
  tab.click("Remove")
  expect tab.is_visible("All 4 pairs of teeth match.")
}

test "the slider drops at once when a turn puts a mismatch under it" {
  tab = open_tab("/")
  add_chain(tab, "AB")
  wait(3s)
  tab.click("Segment 1: A")
  tab.click("Turn")
  expect slider_height(tab) == 0.0
}

test "dragging a letter reorders the chain" {
  tab = open_tab("/")
  add_chain(tab, "BBA")
  tab.drag("Segment 3: A", "Segment 1: B")
  expect listed_chain(tab) == "ABB"
}

test "a letter that's dragged forward lands after the ones that it passes" {
  tab = open_tab("/")
  add_chain(tab, "BAab")
  tab.drag("Segment 1: B", "Segment 3: A turned")
  expect listed_chain(tab) == "AaBb"
}

test "the keys can move a letter from any place in the chain to any other" {
  set_time_limit(120s)
  tab = open_muted("/")
  add_chain(tab, "BAab")
  for from in 0..4 {
    for to in 0..4 {
      var letters = listed_chain(tab).into_bytes()
      tab.press_in(css(".links > :nth-child({from + 1}) > button:not(.letter)"), "space")
      for _ in 0..(to - from).abs() {
        tab.press(if to < from { "left" } else { "right" })
      }

      tab.press("space")
      moved = letters.remove(from)
      letters.insert(to, moved)
      expect listed_chain(tab).bytes == letters
    }
  }
}

test "Undo and Redo go through every change, including Start over" {
  tab = open_tab("/")
  expect tab.is_disabled("Undo")
  add_chain(tab, "Ab")
  tab.click("Turn")
  tab.click("Start over")
  expect listed_chain(tab) == ""
  for chain in ["AB", "Ab", "A"] {
    tab.click("Undo")
    expect listed_chain(tab) == chain
  }

  tab.click("Redo")
  expect listed_chain(tab) == "Ab"
  add_chain(tab, "A")
  expect tab.is_disabled("Redo")
}

test "a selected segment is brought into view, far above a jam" {
  tab = open_tab("/")
  add_chain(tab, "aaAAaaAAaaAAaaAb")
  tab.click("Segment 16: B turned")
  wait(3s)
  expect drawn_teeth(tab, ".selected.left") == "rdr" and drawn_teeth(tab, ".selected.right") == "r"
  expect tab.bounding_boxes(css(".selected .patch")).all(box => box.y > 0.0)
}

test "Unjam takes back the segment that jammed and those after it, and no others" {
  tab = open_tab("/")
  add_chain(tab, "Ab")
  expect not tab.is_visible("Unjam")
  add_chain(tab, "ABB")
  tab.click("Unjam")
  expect listed_chain(tab) == "Ab" and tab.is_visible("The right tape needs 4 teeth")
}

test "the letters are in finished order, with the gap between the halves and a mark on turned ones" {
  tab = open_tab("/?puzzle=hoodie")
  add_halves(tab, "Bb bA")
  expect tab.texts(css(".halves :is(.letter, .gap)")) == ["B", "B", "gap", "B", "A"]
  places = tab.bounding_boxes(css(".halves :is(.letter, .gap)")).map(box => box.x)
  expect places == places.sorted()
  for label, is_marked in [false, true, true, false] {
    expect tab.is_visible(css("[aria-label^='Segment {label + 1}:'] .turn-mark")) == is_marked
  }
}

test "clicking a letter goes to its end, and the switch lets go of it" {
  tab = open_tab("/?puzzle=hoodie")
  add_halves(tab, "BA Cab")
  tab.click("Segment 1: B")
  tab.click("Turn")
  expect chosen_end(tab) == "Bottom" and listed_halves(tab) == "bA Cab"
  tab.click("Segment 4: A turned")
  expect chosen_end(tab) == "Top" and tab.texts(css(".selected .letter")) == ["A", "A"]
  tab.click("Remove")
  expect listed_halves(tab) == "bA Cb"
  tab.click("Segment 4: B turned")
  expect tab.texts(css(".selected .letter")) == ["B", "B"]
  tab.click("Bottom")
  tab.click("Remove")
  expect listed_halves(tab) == "b Cb"
}

test "a letter is dragged within its half, and never across the gap" {
  tab = open_tab("/?puzzle=hoodie")
  add_halves(tab, "BA Cab")
  tab.click("Bottom")
  tab.drag("Segment 5: B turned", "Segment 3: C")
  expect chosen_end(tab) == "Top" and listed_halves(tab) == "BA bCa"
  tab.drag("Segment 2: A", "Segment 4: C")
  tab.drag("Segment 3: B turned", "Segment 1: B")
  expect listed_halves(tab) == "BA bCa"
}
