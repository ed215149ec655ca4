import test_tabs { BoundingBox, BrowserTab, css, open_tab }
import ./puzzle { Garment }
import ./testing/devices { open_muted }
import ./testing/moves { add_chain, add_halves }
import ./testing/reading { listed_halves, row_of_teeth }

with test_tabs

// The browser rounds a share of a row to a fraction of a pixel.
fn is_near(a: F64, b: F64) -> Bool { (a - b).abs() < 0.1 }

fn expect_one_size(boxes: [BoundingBox]) {
  for box in boxes {
    expect is_near(box.width, boxes[0].width) and is_near(box.height, boxes[0].height)
  }
}

fn expect_tools_in_view(tab: BrowserTab) {
  for tool in ["Turn", "Remove"] {
    box = tab.bounding_box(tool)
    expect box.y + box.height <= 640.0
  }
}

test "on a small phone, the tray's buttons are one size, and leave room for Turn and Remove" {
  (address, count) =
    each(("/?puzzle=hoodie", 6), ("/?puzzle=backpack", 8), ("/?set=r-rd.d-ds.s-sr.rd-d.ds-s", 10))
  tab = open_tab(address)
  tab.resize(360, 640)
  expect tab.count(css(".piece")) == count and not tab.overflows_horizontally(css("html"))
  expect_one_size(tab.bounding_boxes(css(".piece")))
  if count == 6 { expect_tools_in_view(tab) }
}

// Whether the second box comes straight after the first, in its row or in its column.
fn are_neighbors(a: BoundingBox, b: BoundingBox) -> Bool {
  (is_near(a.y, b.y) and 0.0 <= b.x - (a.x + a.width) < 10.0)
    or (is_near(a.x, b.x) and 0.0 <= b.y - (a.y + a.height) < 10.0)
}

test "in any window, the tray's buttons are one size, with each segment next to its turned self" {
  set_time_limit(120s)
  count = each(1..=5)
  tab = open_tab("/?set={["r-rd", "d-dsrs", "s-sr", "rd-d", "dsr-s"][..count].join(".")}")
  for width in [360, 375, 412, 480, 568, 640, 768, 832, 833, 1024, 1280, 1920] {
    for height in [320, 512, 640, 1080] {
      tab.resize(width, height)
      boxes = tab.bounding_boxes(css(".piece"))
      labels = tab.bounding_boxes(css(".piece small"))
      expect boxes.size == 2 * count
      expect_one_size(boxes)
      for at in 0..boxes.size by 2 { expect are_neighbors(boxes[at], boxes[at + 1]) }
      for at, box in boxes { expect labels[at].width <= box.width }
      expect not tab.overflows_horizontally(css("html"))
        and not tab.overflows_horizontally(css(".tray"))
    }
  }
}

test "with up to three segments, a small phone shows Turn and Remove through a whole game" {
  set_time_limit(120s)
  supplied = Garment.all
    .filter(garment => garment.puzzle().segments.size <= 3)
    .map(garment => ("/?puzzle={garment.name}", "{garment.solution}"))
  (address, solution) = each(supplied + [("/?set=r-rrrr", "Aa")])
  tab = open_muted(address)
  tab.resize(360, 640)
  expect_tools_in_view(tab)
  add_chain(tab, solution[..1])
  tab.click("Hint")
  expect_tools_in_view(tab)
  add_chain(tab, solution[1..])
  expect_tools_in_view(tab)

  // Turning the last segment usually jams, and a hint then has more to say.
  tab.press("t")
  tab.press("h")
  expect_tools_in_view(tab)
}

fn are_apart(a: BoundingBox, b: BoundingBox) -> Bool {
  a.x >= b.x + b.width or b.x >= a.x + a.width or a.y >= b.y + b.height or b.y >= a.y + a.height
}

// Each of these has to be wholly in the window, and clear of all the others.
fn expect_both_ends_in_view(tab: BrowserTab) {
  boxes = tab.bounding_boxes(
    css(".ends button, .offer p, .reading, .aim, .piece, .loop > *, .tools button")
  )
  for at, box in boxes {
    expect box.x >= 0.0 and box.x + box.width <= 360.0 and box.y + box.height <= 640.0
    for other in boxes[..at] { expect are_apart(box, other) }
  }

  expect not tab.overflows_horizontally(css("html"))
    and not tab.overflows_horizontally(css(".controls"))
}

test "a small phone shows an aim of 120 and Join, along with Turn and Remove" {
  set_time_limit(120s)
  tab = open_tab("/?set=r-rrrr")
  tab.resize(360, 640)
  add_halves(tab, "{"A".repeat(40)} a")
  expect tab.is_visible("To meet the bottom: the right tape needs 120 teeth")
  expect tab.is_visible("Your first 1 meets your last 1") and tab.is_enabled("Join")
  expect_both_ends_in_view(tab)
  tab.click(css(".aim .more"))
  expect row_of_teeth(tab, "dialog") == "r".repeat(120)
}

test "a small phone has room for a jam at the top, the aim, a long hint and Join at once" {
  tab = open_tab("/?puzzle=hoodie")
  tab.resize(360, 640)
  add_halves(tab, "BABaB Cbab")
  add_chain(tab, "A")
  tab.click("Segment 7: C")
  tab.click("Turn")
  tab.click("Hint")
  expect tab.is_visible("Unjam") and tab.is_visible("Take back") and tab.is_visible("Join")
  expect_both_ends_in_view(tab)
}

test "a small phone shows Join, Cut, Turn and Remove at once" {
  tab = open_tab("/?set=r-rr")
  tab.resize(360, 640)
  add_halves(tab, "AAaAA a")
  tab.click("Bottom")
  for button in ["Join", "Cut", "Turn", "Remove"] { expect tab.is_visible(button) }
  expect_both_ends_in_view(tab)
  tab.click("Cut")
  expect listed_halves(tab) == "AAA a"
  tab.press("j")
  expect listed_halves(tab) == "Aa " and tab.is_visible("Zipped!")
}

// The slider, Join and the badge are all in the scene.
test "in any window, the offer of a loop moves and covers nothing" {
  set_time_limit(120s)
  (address, halves) = each(
    ("/?set=r-rr", "AAaAA a"),
    ("/?set=r-rr.d-dd.s-ss.rd-d.ds-s", "{"A".repeat(120)}a"),
    ("/?puzzle=hoodie", "BABaBcbaBAbab"),
  )
  tab = open_muted(address)
  if halves.has(' ') { add_halves(tab, halves) } else { add_chain(tab, halves) }
  tab.click("Bottom")
  for (width, height) in [
    (360, 640), (412, 915), (568, 320), (768, 1024), (844, 390), (1280, 800),
  ] {
    tab.resize(width, height)
    tab.scroll_by(css(".controls"), 0.0, -10000.0)
    offer = tab.bounding_boxes(css(".loop > *"))
    expect offer.size == 2 and offer.all(box => box.x + box.width <= F64(width))
    for other in tab.bounding_boxes(css(".scene, .ends, .aids, .strip h2, .tools")) {
      expect offer.all(box => are_apart(box, other))
    }

    buttons = tab.bounding_boxes(css(".piece, .tools button"))
    tab.press("x")
    expect not tab.is_visible("Cut") and tab.bounding_boxes(css(".piece, .tools button")) == buttons
    tab.press("ctrl+z")
  }
}
