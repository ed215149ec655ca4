import test_tabs { BoundingBox, BrowserTab, css, open_blank_tab, open_tab, wait }
import ./model { shape_name }
import ./testing/boxes { expect_in_view, window_box }
import ./testing/devices { open_muted }
import ./testing/moves { add_chain, add_halves }
import ./testing/reading { hidden_teeth, listed_chain, row_of_teeth }

with test_tabs

test "a short tail is counted and shown whole" {
  (address, chain, headline, tail) = each(
    ("/?puzzle=hoodie", "BABa", "The right tape needs 4 teeth", "rsrs"),
    ("/?set=r-rd", "A", "The left tape needs 1 tooth", "d"),
  )
  tab = open_tab(address)
  add_chain(tab, chain)
  expect tab.is_visible(headline) and row_of_teeth(tab, ".reading") == tail
  expect tab.count(css(".reading button")) == 0
}

test "Parka's long tail is counted, and the status line owns up to the teeth that don't fit" {
  tab = open_muted("/?puzzle=parka")
  add_chain(tab, "baabCCbaababaa")
  for (width, height) in [(1280, 800), (360, 640), (1280, 800)] {
    tab.resize(width, height)
    expect not tab.overflows_horizontally(css(".reading .teeth"))
    expect tab.is_visible("The left tape needs 31 teeth")
    expect tab.is_visible("+{31 - tab.count(css(".reading .teeth > svg"))} more")
  }
}

test "the whole tail is opened, read and put away by the keyboard alone" {
  tail = "rdrrdrrdsdssdsdrrdsdsdrrdsdssds"
  tab = open_tab("/?puzzle=parka")
  for code in "baabCCbaababaa".chars {
    tab.press(if code is 'a'..='z' { "shift+{code}" } else { "{code}".lower_ascii() })
  }

  // The top bar's four controls come first.
  for _ in 0..5 { tab.press("tab") }
  for (open, close) in [("enter", "escape"), ("space", "enter")] {
    expect tab.is_focused(css(".more")) and tab.count(css("dialog")) == 0
    tab.press(open)
    expect row_of_teeth(tab, "dialog") == tail
    expect tab.name_of(css("dialog .teeth")) == tail.bytes.map(shape_name).join(", ")
    for key in ["a", "t", "backspace", close] { tab.press(key) }
  }

  expect tab.count(css("dialog")) == 0 and listed_chain(tab) == "baabCCbaababaa"
}

fn expect_last_tooth_shows(tab: BrowserTab, window: BoundingBox) {
  expect_in_view(tab, [css("dialog")], window)
  expect_in_view(tab, [css("dialog .teeth > :last-child")], tab.bounding_box(css("dialog")))
  expect not tab.overflows_horizontally(css("dialog"))
}

test "a finger opens a tail of 120 on a phone, and the control goes once the tail is short" {
  set_time_limit(120s)
  tab = open_blank_tab()
  tab.add_touch_screen()
  tab.resize(360, 640)
  tab.visit("/?set=r-rrrr")
  tab.tap("Add A")
  tray = tab.bounding_box(css(".tray"))
  add_chain(tab, "A".repeat(39))
  expect tab.is_visible("The left tape needs 120 teeth") and tab.bounding_box(css(".tray")) == tray
  expect_row(tab, 120, 12.8)

  tab.tap(css(".more"))
  expect row_of_teeth(tab, "dialog") == "r".repeat(120)
  teeth = tab.bounding_boxes(css("dialog .teeth > svg"))
  for at in 1..120 {
    expect (teeth[at - 1].y, teeth[at - 1].x) < (teeth[at].y, teeth[at].x)
  }

  expect_last_tooth_shows(tab, window_box(360, 640))
  tab.tap("Close")

  add_chain(tab, "a".repeat(39))
  expect tab.is_visible("The left tape needs 3 teeth") and tab.count(css(".more")) == 0
}

test "a whole tail that's taller than the window scrolls, by the wheel or by a key" {
  set_time_limit(120s)
  tab = open_tab("/?set=r-rrrr")
  tab.resize(568, 320)
  for _ in 0..60 { tab.press("a") }
  tab.click(css(".more"))
  expect tab.bounding_box(css("dialog .teeth")).height > 320.0
  if each(true, false) { tab.scroll_by(css("dialog"), 0.0, 1000.0) } else { tab.press("end") }
  wait(1s)
  expect_last_tooth_shows(tab, window_box(568, 320))
}

test "the whole tail follows another tab's chain, and stays away once there's been no tail" {
  set_time_limit(120s)
  tab = open_tab("/?set=r-rrrr.r-ds")
  add_chain(tab, "A".repeat(10))
  tab.click(css(".more"))
  other = open_tab("/?set=r-rrrr.r-ds")
  add_chain(other, "B")
  expect row_of_teeth(tab, "dialog") == "{"r".repeat(29)}ds"
  expect tab.texts(css("dialog h2")) == ["The left tape needs 31 teeth"]
  other.click("Start over")
  expect tab.count(css("dialog")) == 0
  other.click("Undo")
  expect tab.is_visible(css(".more")) and tab.count(css("dialog")) == 0
}

// Every tooth is either whole and large enough to read, or counted as hidden, and none is hidden
// that there's room for. `smallest` is the least width that a tooth may have.
fn expect_row(tab: BrowserTab, length: Int, smallest: F64) {
  gap = 2.0
  rounding = 0.25
  line = tab.bounding_box(css(".reading [role=status]"))
  teeth = tab.bounding_boxes(css(".reading .teeth > svg"))
  hidden = hidden_teeth(tab)
  expect teeth.size + hidden == length

  var end = line.x + line.width
  if hidden > 0 {
    more = tab.bounding_box(css(".reading .more"))
    expect more.x + more.width <= end + rounding
    expect not tab.overflows_horizontally(css(".reading .more"))
    expect F64(length) * (smallest + gap) - gap > line.width - rounding
    end = more.x - gap
    expect F64(teeth.size + 1) * (smallest + gap) - gap > end - line.x - rounding
  }

  for tooth in teeth {
    expect tooth.width >= smallest - 0.02
    expect line.x <= tooth.x and tooth.x + tooth.width <= end + rounding
  }
}

// The page's type is 15% larger in the last of these.
const windows_for_tails = [
  (320, 568), (360, 640), (568, 320), (800, 1100), (1280, 800), (1920, 1080),
]

test "a tail that grows a tooth at a time is all shown or counted, and moves no button" {
  set_time_limit(120s)
  (width, height) = each(windows_for_tails)
  tab = open_muted("/?set=r-rr")
  tab.resize(width, height)
  tab.press("a")
  tray = tab.bounding_box(css(".tray"))
  for length in 1..=56 {
    expect_row(tab, length, if width == 1920 { 14.72 } else { 12.8 })
    expect tab.bounding_box(css(".tray")) == tray
    tab.press("a")
  }
}

test "a tail is all shown or counted, at any width that the window is dragged to" {
  set_time_limit(120s)
  tab = open_muted("/?set=r-rr")
  for _ in 0..31 { tab.press("a") }
  for width in 280..900 by 11 {
    tab.resize(width, 1000)
    expect_row(tab, 31, 12.8)
  }
}

test "the aim is the tail that would meet the other half, read from this end" {
  tab = open_tab("/?puzzle=hoodie")
  add_halves(tab, " bab")
  expect tab.count(css(".aim")) == 0
  tab.click("Bottom")
  expect tab.is_visible("To meet the top: the right tape needs 5 teeth")
    and row_of_teeth(tab, ".aim") == "rsrdd"
  add_chain(tab, "BABa")
  tab.click("Top")
  expect tab.is_visible("To meet the bottom: the left tape needs 4 teeth")
    and row_of_teeth(tab, ".aim") == "srsr"
}

test "the aim has one tooth, or says that the other half is jammed" {
  (address, halves, line) = each(
    ("/?set=r-rd", "A ", "To meet the bottom: the right tape needs 1 tooth"),
    ("/?puzzle=hoodie", "BABaBa b", "The bottom is jammed."),
  )
  tab = open_tab(address)
  add_halves(tab, halves)
  expect tab.texts(css(".aim strong")) == [line]
}

test "a long aim is counted, and opens whole" {
  set_time_limit(120s)
  tab = open_tab("/?set=r-rrrr.r-ds")
  add_halves(tab, "{"A".repeat(10)}B ")
  shown = row_of_teeth(tab, ".aim")
  tail = "sd{"r".repeat(29)}"
  expect tail.starts_with(shown) and not tab.overflows_horizontally(css(".aim .teeth"))
  tab.click("+{31 - shown.size} more")
  expect row_of_teeth(tab, "dialog") == tail
  expect tab.texts(css("dialog h2")) == ["To meet the bottom: the right tape needs 31 teeth"]
}

test "once the aim has appeared, going from end to end moves no button" {
  (width, height) = each((360, 640), (1280, 800))
  tab = open_tab("/?puzzle=hoodie")
  tab.resize(width, height)
  add_halves(tab, "B b")
  undo = tab.bounding_box("Undo")
  for _ in 0..2 {
    tab.click("Undo")
    expect tab.bounding_box("Undo") == undo
  }

  expect tab.is_visible("The top is empty.")
}
