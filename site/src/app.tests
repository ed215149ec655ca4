import test_tabs { css, open_tab }
import ./puzzle { Garment }
import ./testing/devices { open_muted }
import ./testing/moves { add_chain }
import ./testing/reading { listed_chain }
import ./testing/saves { store_attempt }

with test_tabs

test "the first puzzle closes with A and then B" {
  tab = open_tab("/")
  expect tab.is_visible("Pick a segment to begin.")
  tab.click("Add A")
  expect tab.is_visible("The right tape needs 2 teeth")
  expect tab.attribute(css("[role=status] [role=img]"), "aria-label") == "round, diamond"
  tab.click("Add B")
  expect tab.is_visible("All 4 pairs of teeth match.") and tab.is_disabled("Add A")
}

test "a mismatch jams the slider" {
  tab = open_tab("/")
  tab.click("Add A turned")
  expect tab.is_visible("Jammed at tooth 1") and tab.is_visible("It's square against diamond.")
}

test "every supplied puzzle can be played to the end" {
  set_time_limit(120s)
  garment = each(Garment.all)
  tab = open_muted("/?puzzle={garment.name}")
  expect tab.texts(css("h1")) == ["No. {Int(garment) + 1} {garment.title}"]
  add_chain(tab, garment.solution)
  expect tab.is_visible("Zipped!") and tab.is_visible("★ Shortest known")
  expect tab.texts(css(".patch strong")) == ["{garment.solution.size}"]
  expect tab.is_visible("More puzzles") == (garment == :circus)
}

test "Next puzzle starts afresh, and Back finds the last one as it was left" {
  tab = open_tab("/")
  add_chain(tab, "AB")
  expect tab.texts(css("h1")) == ["No. 1 Coin purse"]
  tab.click("Next puzzle")
  expect tab.texts(css("h1")) == ["No. 2 Pencil case"]
  expect listed_chain(tab) == "" and tab.is_disabled("Undo")
  tab.back()
  expect listed_chain(tab) == "AB"
}

test "a reload keeps an unfinished chain, and the page opens at the first open puzzle" {
  tab = open_tab("/")
  add_chain(tab, "AB")
  tab.click("Next puzzle")
  add_chain(tab, "bAA")
  tab.click("Undo")
  tab.visit("/")
  tab.reload()
  expect tab.texts(css("h1")) == ["No. 2 Pencil case"] and listed_chain(tab) == "bA"
}

test "a longer chain is told so, and never replaces a better one" {
  tab = open_tab("/?puzzle=jeans")
  add_chain(tab, "AbAaAaBa")
  expect tab.is_visible("It can be done with 4")
    and tab.is_visible("Shortest known: 4 · Your best: 8")
  tab.click("Start over")
  add_chain(tab, "AbBa")
  tab.click("Start over")
  add_chain(tab, "AbAaAaBa")
  expect tab.is_visible("Zipped!") and tab.is_visible("Shortest known: 4 · Your best: 4")
}

test "the list of puzzles shows what has been closed, in any tab" {
  first = open_tab("/")
  second = open_tab("/?puzzle=jeans")
  add_chain(first, "A")
  add_chain(second, "AbAaAaBa")
  add_chain(first, "B")
  first.click("Puzzles")
  expect first.is_visible("2 of 12 closed")
  expect first.texts(css(".swatch small"))[..4]
    == ["★ Closed with 2", "Takes 3 segments", "✓ Closed with 8", "Takes 6 segments"]
  first.click(css(".swatch.cloth-boot"))
  expect first.texts(css("h1")) == ["No. 4 Boot"] and first.count(css("dialog")) == 0
}

test "two tabs on one puzzle share its chain, and keep the better best" {
  first = open_muted("/?puzzle=jeans")
  second = open_tab("/?puzzle=jeans")
  add_chain(second, "AbAaAaB")
  first.click("Start over")
  add_chain(first, "AbBa")
  for _ in 0..5 { second.click("Undo") }
  add_chain(second, "a")
  expect second.is_visible("It can be done with 4")
  first.reload()
  expect listed_chain(first) == "AbAaAaBa"
  expect first.texts(css(".record")) == ["Shortest known: 4 · Your best: 4"]
}

test "a tab that was left open doesn't wipe out the chain that's been built in another" {
  forgotten = open_muted("/?puzzle=tent")
  busy = open_tab("/?puzzle=tent")
  add_chain(busy, "BcACcBCc")
  busy.close()
  (key, chain) = each(("ctrl+shift+z", "BcACcBCc"), ("shift+a", "BcACcBCca"))
  forgotten.press(key)
  forgotten.reload()
  expect listed_chain(forgotten) == chain
}

test "a hint goes when another tab changes the chain, but not when it plays another puzzle" {
  tab = open_muted("/?puzzle=jeans")
  tab.click("Hint")
  add_chain(open_tab("/?puzzle=boot"), "C")
  expect tab.is_visible("Add it") and tab.is_disabled("Undo")
  add_chain(open_tab("/?puzzle=jeans"), "A")
  expect tab.is_visible("Hint") and listed_chain(tab) == "A"
}

test "a chain that can't be saved stays on the page" {
  tab = open_muted("/?puzzle=jeans")
  add_chain(tab, "A")
  tab.set_storage_full(true)
  add_chain(tab, "bB")
  tab.hide()
  tab.show()
  expect listed_chain(tab) == "AbB"
    and tab.is_visible("Your changes couldn't be saved on this device.")
  tab.set_storage_full(false)
  add_chain(open_tab("/?puzzle=boot"), "C")
  expect listed_chain(tab) == "AbB"
}

test "saved text that doesn't close a puzzle earns nothing" {
  tab = open_tab("/")
  store_attempt(tab, Garment.purse.set, bottom: "AZ", best: "BA")
  tab.reload()
  expect tab.is_visible("Shortest known: 2") and listed_chain(tab) == ""
}

test "a long saved best that doesn't close is no win, and gives way to a longer one that does" {
  tab = open_muted("/?puzzle=jeans")
  store_attempt(tab, Garment.jeans.set, best: "AbBaA")
  tab.reload()
  expect tab.texts(css(".record")) == ["Shortest known: 4"]
  add_chain(tab, "AbAaAaBa")
  expect tab.texts(css(".record")) == ["Shortest known: 4 · Your best: 8"]
}

test "the sound stays off once it's turned off" {
  tab = open_tab("/")
  tab.click("Turn the sound off")
  tab.reload()
  expect tab.is_visible("Turn the sound on")
}

test "random clicks, keys and reloads never break the page" {
  set_time_limit(120s)
  tab = open_tab(each("/", "/?puzzle=backpack", "/?workshop=r-rd.sd-d", "/?set=rd-rdrd"))
  tab.run_random_steps(60)
}
