import json
import test_tabs { BrowserTab, css, open_tab, wait }
import ./testing/devices { open_muted, open_muted_window }
import ./testing/moves { add_chain, tap_spot }
import ./testing/reading { drawn_teeth, listed_chain }
import ./testing/saves { store_attempt }

with test_tabs

fn verdict(tab: BrowserTab) -> Text { tab.texts(css(".findings h2")).join("") }

test "a set is designed, searched and played" {
  tab = open_tab("/?workshop=r-dd")
  wait(1s)
  expect verdict(tab) == "It can never close"
  tab.click("Tooth 1 of A's right tape: diamond")
  expect verdict(tab) == "Searching…"
  tab.click("Tooth 1 of A's right tape: square")
  wait(1s)
  expect tab.address() == "/?workshop=r-rd"
  expect tab.is_visible("The search found a chain of 2 segments. Can you?")
  tab.click("Play this set")
  add_chain(tab, "Aa")
  expect tab.is_visible("Zipped!") and tab.texts(css("h1")) == ["Homemade"]
  tab.click("Change it in the workshop")
  expect tab.address() == "/?workshop=r-rd"
}

test "a search that runs out is undecided wherever it's reported" {
  tab = open_tab("/?workshop=rd-rdrd")
  wait(1s)
  expect verdict(tab) == "Undecided"
  tab.click("Play this set")
  expect tab.texts(css(".record")) == ["Undecided"]
  tab.click("Hint")
  expect tab.is_visible("Undecided: the search ran out without finding a way to close it.")
}

// This chain is found at the 19,980th tail.
test "the workshop and the game both give a set the whole search" {
  set_time_limit(120s)
  tab = open_tab("/?workshop=drd-srrs.rsr-d.ssdd-dsr.r-rdr")
  wait(1s)
  expect tab.is_visible("The search found a chain of 34 segments. Can you?")
  tab.click("Play this set")
  expect tab.texts(css(".record")) == ["Shortest known: 34"]
}

// The search would have to try 23,125 tails to find this chain.
test "an undecided set that the player closes is headed by their best" {
  set_time_limit(120s)
  tab = open_muted("/?set=s-rsrd.d-rr.r-drsr.r-drs")
  expect tab.texts(css(".record")) == ["Undecided"]
  add_chain(tab, "cacbCAcBaAbCacBCAC")
  expect tab.is_visible("Zipped!") and tab.is_visible("★ Shortest known")
  expect tab.texts(css(".record")) == ["Your best: 18"]
  tab.click("Start over")
  tab.reload()
  expect tab.texts(css(".record")) == ["Your best: 18"]
}

fn open_with_a_best(address: Str) -> BrowserTab {
  tab = open_muted(address)
  store_attempt(tab, "s-rsrd.d-rr.r-drsr.r-drs", best: "cacbCAcBaAbCacBCAC")
  tab
}

test "hints follow the player's own best, on a set that the search left undecided" {
  set_time_limit(120s)
  tab = open_with_a_best("/?set=s-rsrd.d-rr.r-drsr.r-drs")
  tab.click("Hint")
  expect tab.texts(css(".tip")) == ["Try C turned. It can close in 18 more."]
  tab.click("Add it")
  for _ in 0..2 * 17 { tab.press("h") }
  expect listed_chain(tab) == "cacbCAcBaAbCacBCAC" and tab.is_visible("Zipped!")
}

test "the workshop doesn't doubt a set that the player has closed" {
  set_time_limit(120s)
  tab = open_with_a_best("/?workshop=s-rsrd.d-rr.r-drsr.r-drs")
  wait(1s)
  expect verdict(tab) == "Undecided"
  expect tab.texts(css(".findings p"))
    == ["The search ran out, but you've closed this set yourself, with 18 segments."]
}

test "a segment with even sides can't be played or shared" {
  tab = open_tab("/?workshop=r-rd")
  tab.click("Lengthen A's left tape")
  wait(1s)
  expect verdict(tab) == "Not a set yet" and tab.is_visible("Make one side longer.")
  expect tab.is_disabled("Play this set") and tab.is_disabled("Copy link")
  tab.reload()
  tab.click("Lengthen A's left tape")
  expect tab.is_visible("3 against 2") and tab.is_enabled("Play this set")
}

test "a set has from one to five segments, and a tape from one to four teeth" {
  tab = open_tab("/?workshop=s-drds")
  expect tab.is_disabled("Remove A") and tab.is_disabled("Shorten A's left tape")
  expect tab.is_disabled("Lengthen A's right tape")
  expect drawn_teeth(tab, ".tape.left") == "s" and drawn_teeth(tab, ".tape.right") == "drds"
  for _ in 0..4 { tab.click("Add a segment") }
  expect not tab.is_visible("Add a segment")
  tab.click("Shorten A's right tape")
  tab.click("Remove B")
  expect tab.address() == "/?workshop=s-drd.s-rd.s-rd.s-rd"
}

test "a double click or a double tap on a segment's × removes one, which one Undo brings back" {
  has_touch = each(true, false)
  tab = open_muted_window("/?workshop=d-drd.rd-sdd.ss-r", 1280, 800, has_touch)
  if has_touch {
    spot = tab.bounding_box("Remove A")
    for _ in 0..2 { tap_spot(tab, spot) }
  } else {
    tab.double_click("Remove A")
  }

  expect tab.address() == "/?workshop=rd-sdd.ss-r"
  tab.click("Undo")
  expect tab.address() == "/?workshop=d-drd.rd-sdd.ss-r"
}

test "two clicks on a segment's × that are a second apart remove two, and so do two quick keys" {
  tab = open_tab("/?workshop=d-drd.rd-sdd.ss-r")
  if each(true, false) {
    tab.click("Remove A")
    wait(1s)
    tab.click("Remove A")
  } else {
    tab.press_in("Remove A", "enter")
    tab.press("enter")
  }

  expect tab.address() == "/?workshop=ss-r"
}

test "a double click on a tooth, on Lengthen or on the tray counts twice" {
  tab = open_tab("/?workshop=d-drd.rd-sdd.ss-r")
  tab.double_click("Tooth 1 of A's left tape: diamond")
  expect tab.address() == "/?workshop=r-drd.rd-sdd.ss-r"
  tab.double_click("Lengthen C's left tape")
  expect tab.address() == "/?workshop=r-drd.rd-sdd.ssrr-r"
  tab.click("Play this set")
  tab.double_click("Add B")
  expect listed_chain(tab) == "BB"
}

test "the workshop is found as it was left" {
  tab = open_tab("/?workshop=r-dd")
  tab.click("Lengthen A's right tape")
  tab.visit("/")
  tab.click("Workshop")
  expect tab.address() == "/?workshop=r-ddr"
}

test "a damaged design gives way to a newcomer's, and costs nothing else that was saved" {
  tab = open_tab("/?puzzle=purse")
  tab.store(:local, "zipper.settings", `{"is_muted":true,"design":"r-rx.s-rd"}`)
  add_chain(tab, "AB")
  tab.reload()
  tab.click("Workshop")
  expect tab.texts(css("h1")) == ["Workshop"] and tab.address() == "/?workshop=d-drd.rd-sdd.ss-r"
  tab.click("Remove A")
  tab.visit("/?puzzle=purse")
  expect tab.is_visible("Turn the sound on") and tab.is_visible("Shortest known: 2 · Your best: 2")
  tab.click("Workshop")
  expect tab.address() == "/?workshop=rd-sdd.ss-r"
}

// Random text is hardly ever near a design, so this splices some into one.
test "Workshop opens a workshop, whatever has become of the saved settings" (
  at: u8,
  lost: u8,
  gained: Text,
  is_in_design: Bool,
) {
  set_time_limit(120s)
  whole = if is_in_design { "r-rd.s-rd.dd-s.rrrr-d.s-ss" } else { `{"design":"r-rd.s-rd"}` }
  from = Int(at) % whole.size
  damaged = "{whole[..from]}{gained}{whole[min(from + lost, whole.size)..]}"

  // This screen has the top bar and nothing to measure, so its many runs don't need Chromium.
  tab = open_tab("/?puzzle=hat")
  tab.store(
    :local,
    "zipper.settings",
    if is_in_design { "\{\"design\":{json.encode(damaged)}}" } else { damaged },
  )
  tab.click("Workshop")
  expect tab.texts(css("h1")) == ["Workshop"]
}

test "a design comes back after Surprise me, or a segment's removal" {
  tab = open_tab("/?workshop=r-dd.sr-d")
  tab.click("Lengthen A's right tape")
  tab.click(each("Surprise me", "Remove A"))
  tab.click("Undo")
  expect tab.address() == "/?workshop=r-ddr.sr-d"
}

test "changing a friend's set doesn't cost a person their own design" {
  tab = open_tab("/?workshop=r-dd")
  tab.click("Lengthen A's right tape")
  tab.visit("/?set=s-sr")
  tab.click("Change it in the workshop")
  tab.click("Add a segment")
  for design in ["s-sr", "r-ddr"] {
    tab.click("Undo")
    expect tab.address() == "/?workshop={design}"
  }
}

test "Surprise me gives a set that closes, and Copy link a link that plays it" {
  tab = open_tab("/?workshop=r-dd")
  tab.click("Surprise me")
  wait(1s)
  expect verdict(tab) == "It closes"
  tab.click("Copy link")
  expect tab.is_visible("The link is copied.")
  expect (tab.copied() else "").ends_with(tab.address().replace("workshop", "set"))
}

test "two homemade sets keep their own chains" {
  tab = open_tab("/?workshop=r-rds")
  tab.click("Play this set")
  add_chain(tab, "AA")
  tab.visit("/?set=r-rdd")
  expect listed_chain(tab) == ""
  tab.back()
  expect listed_chain(tab) == "AA" and tab.is_visible("This set can never close")
}

test "a damaged link says so" {
  tab = open_tab(
    each("/?set=r-d", "/?set=", "/?workshop=r-", "/?workshop=r-rx.s-rd", "/?puzzle=hat")
  )
  expect tab.is_visible("This link has lost some teeth")
  tab.click("Choose a puzzle")
  expect tab.is_visible("0 of 12 closed")
}

test "a set that uses the search's whole budget is undecided, and can still be played" {
  set_time_limit(120s)
  tab = open_tab("/?workshop=drd-rrrd.rd-ddrr.rrd-drdr.d-drd.dddd-drd")
  wait(1s)
  expect verdict(tab) == "Undecided"
  tab.click("Play this set")
  add_chain(tab, "D")
  tab.click("Hint")
  tab.click("Puzzles")
  expect listed_chain(tab) == "D"
}
