// Everything fits, and nothing is covered, from a small phone upward.
import test_tabs { BoundingBox, BrowserTab, css, role }
import ./devices { open_window, scroll_to_end, tap_spot }
import ./reading { add_chain, listed_chain }

with test_tabs

// The browser rounds a share of a row to a fraction of a pixel.
fn is_within(box: BoundingBox, frame: BoundingBox) -> Bool {
  rounding = 0.1
  box.x >= frame.x - rounding
    and box.y >= frame.y - rounding
    and box.x + box.width <= frame.x + frame.width + rounding
    and box.y + box.height <= frame.y + frame.height + rounding
}

test "a small phone shows the whole of Cut and of each tool, held either way" {
  (width, height) = each((320, 568), (568, 320))
  tab = open_window("/?puzzle=hoodie", width, height, has_touch: true)
  add_chain(tab, "babAB")
  scroll_to_end(tab)
  controls = tab.bounding_box(css(".controls"))
  expect is_within(controls, tab.bounding_box(css(".frame")))
  expect is_within(tab.bounding_box(css("p", text: "A loop of 4 segments")), controls)
  for name in ["Cut", "Turn", "Remove", "Undo", "Redo", "Start over"] {
    expect is_within(tab.bounding_box(role(:button, name)), controls)
  }

  tap_spot(tab, tab.bounding_box("Cut"))
  expect listed_chain(tab) == "b"
}
