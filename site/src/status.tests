import test_tabs { BrowserTab, css, open_tab }
import ./reading { add_chain, hidden_teeth }

with test_tabs

test "Parka's long tail is counted, and the status line owns up to the teeth that don't fit" {
  tab = open_tab("/?puzzle=parka")
  tab.click("Turn the sound off")
  add_chain(tab, "baabCCbaababaa")
  for (width, height) in [(1280, 800), (360, 640), (1280, 800)] {
    tab.resize(width, height)
    expect not tab.overflows_horizontally(css(".reading .teeth"))
    expect tab.is_visible("The left tape needs 31 teeth")
    expect tab.is_visible("+{31 - tab.count(css(".reading .teeth > svg"))} more")
  }
}

// Every tooth is either whole and large enough to read, or counted as hidden, and none is hidden
// that there's room for. `smallest` is the least width that a tooth may have.
fn expect_row(tab: BrowserTab, length: Int, smallest: F64) {
  gap = 2.0
  rounding = 0.25
  line = tab.bounding_box(css(".reading [role=status]"))
  teeth = tab.bounding_boxes(css(".reading .teeth > svg"))
  hidden = hidden_teeth(tab)
  expect teeth.size + hidden == length

  var end = line.x + line.width
  if hidden > 0 {
    more = tab.bounding_box(css(".reading .more"))
    expect more.x + more.width <= end + rounding
    expect not tab.overflows_horizontally(css(".reading .more"))
    expect F64(length) * (smallest + gap) - gap > line.width - rounding
    end = more.x - gap
    expect F64(teeth.size + 1) * (smallest + gap) - gap > end - line.x - rounding
  }

  for tooth in teeth {
    expect tooth.width >= smallest - 0.02
    expect line.x <= tooth.x and tooth.x + tooth.width <= end + rounding
  }
}

// The page's type is 15% larger in the last of these.
const windows = [(320, 568), (360, 640), (568, 320), (800, 1100), (1280, 800), (1920, 1080)]

test "a tail that grows a tooth at a time is all shown or counted, and moves no button" {
  set_time_limit(120s)
  (width, height) = each(windows)
  tab = open_tab("/?set=r-rr")
  tab.resize(width, height)
  tab.click("Turn the sound off")
  tab.press("a")
  tray = tab.bounding_box(css(".tray"))
  for length in 1..=56 {
    expect_row(tab, length, if width == 1920 { 14.72 } else { 12.8 })
    expect tab.bounding_box(css(".tray")) == tray
    tab.press("a")
  }
}

test "a tail is all shown or counted, at any width that the window is dragged to" {
  set_time_limit(120s)
  tab = open_tab("/?set=r-rr")
  tab.click("Turn the sound off")
  for _ in 0..31 { tab.press("a") }
  for width in 280..900 by 11 {
    tab.resize(width, 1000)
    expect_row(tab, 31, 12.8)
  }
}
