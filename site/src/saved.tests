// What the page makes of the progress that's in the browser.
import test_tabs { css, open_tab }
import ./testing/moves { add_chain }
import ./testing/reading { chosen_end, listed_chain, listed_halves }
import ./testing/saves { store_progress }

with test_tabs

// The text is spelled out whole, since it's what players have in their browsers.
test "saved halves open at the bottom, with their best, wherever the last step was made" {
  tab = open_tab("/?puzzle=hoodie")
  store_progress(
    tab,
    `{"attempts":{"dd-s.rsr-r.srs-dd":{"draft":"BABa","best":"BABaBcbab","top":"bab","made_at":"top"}}}`,
  )
  tab.reload()
  expect listed_halves(tab) == "BABa bab" and chosen_end(tab) == "Bottom"
  expect tab.texts(css(".record")) == ["Shortest known: 9 · Your best: 9"]
}

test "a homemade set with a supplied puzzle's segments shares that puzzle's progress" {
  tab = open_tab("/?set=d-drd.ds-sdr")
  expect tab.texts(css("h1")) == ["Homemade"]
  add_chain(tab, "AbBa")
  tab.visit("/?puzzle=jeans")
  expect tab.is_visible("Zipped!") and listed_chain(tab) == "AbBa"
  expect tab.texts(css(".record")) == ["Shortest known: 4 · Your best: 4"]
  tab.click("Puzzles")
  expect tab.is_visible("1 of 12 closed")
}
