// The offer to cut out a loop, as the player sees it.
import test_tabs { BrowserTab, css, open_tab }
import ./testing/moves { add_chain, add_halves }
import ./testing/reading { chosen_end, listed_chain, listed_halves, marked_letters, row_of_teeth }

with test_tabs

fn expect_offer(tab: BrowserTab, letters: [Int]) {
  expect tab.is_visible("A loop of {letters.size} segments") and tab.is_enabled("Cut")
  expect marked_letters(tab) == letters

  // A screen reader says those words after each marked letter, and after no other.
  expect tab.count(css(".looped[aria-describedby=loop]")) == letters.size
  expect tab.count(css(".letter[aria-describedby]")) == letters.size
  expect tab.texts(css("#loop")) == ["A loop of {letters.size} segments"]
}

fn expect_no_offer(tab: BrowserTab) {
  expect tab.texts(css(".loop p")).is_empty() and not tab.is_visible("Cut")
  expect marked_letters(tab).is_empty()
}

test "Cut keeps the tail, and one Undo brings back the loop and the offer" {
  tab = open_tab("/?puzzle=hoodie")
  add_chain(tab, "babA")
  expect_no_offer(tab)
  tab.press("x")
  expect listed_chain(tab) == "babA"
  add_chain(tab, "B")
  expect_offer(tab, [2, 3, 4, 5])
  expect tab.is_visible("The left tape needs 2 teeth") and row_of_teeth(tab, ".reading") == "sr"
  tab.click("Cut")
  expect listed_chain(tab) == "b"
  expect tab.is_visible("The left tape needs 2 teeth") and row_of_teeth(tab, ".reading") == "sr"
  expect_no_offer(tab)

  // The button that had the focus has gone, and the keys still work.
  tab.press("ctrl+z")
  expect listed_chain(tab) == "babAB"
  expect_offer(tab, [2, 3, 4, 5])
}

test "a loop that remains is offered next, and a cut is saved" {
  tab = open_tab("/?set=r-rr")
  add_chain(tab, "AAAaa")
  expect_offer(tab, [3, 4])
  tab.press("x")
  expect listed_chain(tab) == "AAa"
  expect_offer(tab, [2, 3])
  tab.press("x")
  expect listed_chain(tab) == "A"
  tab.reload()
  expect listed_chain(tab) == "A"
}

test "a loop in the top is offered only there, and Cut leaves the bottom alone" {
  tab = open_tab("/?puzzle=hoodie")
  add_halves(tab, "BABa baBAB")
  expect_offer(tab, [5, 6, 7, 8])
  expect tab.is_visible("The right tape needs 2 teeth")
  tab.click("Bottom")
  expect_no_offer(tab)
  tab.press("x")
  tab.click("Top")
  tab.click("Cut")
  expect listed_halves(tab) == "BABa B" and chosen_end(tab) == "Top"
  expect tab.is_visible("The right tape needs 2 teeth")
}

test "cutting a closed zipper keeps it closed and improves the best, which Undo leaves" {
  tab = open_tab("/?puzzle=hoodie")
  add_chain(tab, "BABaBcbaBAbab")
  expect tab.is_visible("All 24 pairs of teeth match.")
    and tab.is_visible("Shortest known: 9 · Your best: 13")
    and not tab.is_visible("★ Shortest known")
  expect_offer(tab, [7, 8, 9, 10])
  tab.click("Cut")
  expect listed_chain(tab) == "BABaBcbab"
  expect tab.is_visible("Zipped!") and tab.is_visible("All 17 pairs of teeth match.")
  expect tab.is_visible("★ Shortest known") and tab.is_visible("Shortest known: 9 · Your best: 9")
  expect_no_offer(tab)
  tab.click("Undo")
  expect listed_chain(tab) == "BABaBcbaBAbab" and tab.is_visible("Shortest known: 9 · Your best: 9")
}

test "the same teeth on the other tape are no loop" {
  tab = open_tab("/?set=r-rr.rrr-r")
  add_chain(tab, "A")
  expect tab.is_visible("The left tape needs 1 tooth")
  add_chain(tab, "B")
  expect tab.is_visible("The right tape needs 1 tooth")
  expect_no_offer(tab)
}

test "a loop before a jam is cut, and the same jam comes sooner" {
  tab = open_tab("/?puzzle=hoodie")
  add_chain(tab, "babABC")
  expect tab.is_visible("Jammed at tooth 11") and tab.is_visible("It's square against diamond.")
  expect_offer(tab, [2, 3, 4, 5])
  tab.click("Cut")
  expect listed_chain(tab) == "bC"
  expect tab.is_visible("Jammed at tooth 4") and tab.is_visible("It's square against diamond.")
}

test "a start that closes by itself is a loop" {
  tab = open_tab("/?puzzle=purse")
  add_chain(tab, "bABA")
  tab.click("Segment 1: B turned")
  tab.click("Remove")
  expect_offer(tab, [1, 2])
  expect tab.is_visible("The right tape needs 2 teeth")
  tab.click("Cut")
  expect listed_chain(tab) == "A" and tab.is_visible("The right tape needs 2 teeth")
}

test "Cut lets go of a picked letter and a hint, but with no offer X leaves them" {
  tab = open_tab("/?puzzle=hoodie")
  add_chain(tab, "babAB")
  for is_offered in [true, false] {
    tab.click("Segment 1: B turned")
    tab.click("Hint")
    tab.press("x")
    expect tab.is_visible(css(".letter[aria-pressed=true]")) == not is_offered
    expect tab.is_visible("Hint") == is_offered
  }
}

test "a meeting inside the loop goes with it, and Undo brings it back" {
  tab = open_tab("/?set=r-rr.r-rrr")
  add_halves(tab, "AAa b")
  tab.click("Bottom")
  expect tab.is_visible("Your first 2 meet your last 1")
  tab.click("Cut")
  expect listed_halves(tab) == "A b" and not tab.is_visible("Join")
  tab.click("Undo")
  expect tab.is_visible("Join")
}
