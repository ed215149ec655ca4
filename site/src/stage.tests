import test_tabs { BrowserTab, css, open_blank_tab, open_tab, wait }
import ./puzzle { Garment }
import ./testing/moves { add_halves }
import ./testing/reading { drawn_teeth, slider_height }
import ./testing/saves { store_attempt }

with test_tabs

test "the tapes show the chain's teeth, and the tail is outlined on the one that's behind" {
  tab = open_tab("/")
  tab.click("Add A")
  tab.click("Add B turned")
  wait(2s)
  expect drawn_teeth(tab, ".sewn.left") == "srdrdr" and drawn_teeth(tab, ".sewn.right") == "sr"
  expect drawn_teeth(tab, ".outline.right") == "drdr" and drawn_teeth(tab, ".outline.left") == ""
  expect slider_height(tab) == 2.0

  slider = tab.bounding_box(css(".slider > path:first-child"))
  expect tab.bounding_boxes(css(".outline")).all(box => box.x > slider.x + slider.width / 2.0)
  expect tab.bounding_boxes(css(".sewn.left .patch")).all(box => box.x < slider.x)
}

test "the tray shows each segment both ways up" {
  tab = open_tab("/")
  expect drawn_teeth(tab, "[aria-label='Add A'] .left") == "srd"
  expect drawn_teeth(tab, "[aria-label='Add A'] .right") == "s"
  expect drawn_teeth(tab, "[aria-label='Add A turned'] .left") == "s"
  expect drawn_teeth(tab, "[aria-label='Add A turned'] .right") == "drs"
}

test "the slider stops under the first mismatch, which is marked" {
  tab = open_tab("/")
  for name in ["Add A", "Add A", "Add B"] { tab.click(name) }
  wait(2s)
  expect slider_height(tab) == 1.0
  expect tab.attribute(css(".jam"), "transform") == "translate(0 -57)"
}

test "the slider can be pulled down, but never up past a mismatch" {
  tab = open_tab("/")
  for name in ["Add B", "Add A turned", "Add A"] { tab.click(name) }
  wait(2s)
  expect slider_height(tab) == 1.0

  tab.point_at(css(".slider > rect"), 4.0, 4.0)
  tab.pointer_down()
  tab.point_at(css(".stage"), 0.0, -200.0)
  expect slider_height(tab) == 1.0
  tab.point_at(css(".stage"), 0.0, 100.0)
  wait(1s)
  expect slider_height(tab) == 0.0
  tab.pointer_up()
  wait(2s)
  expect slider_height(tab) == 1.0
}

test "the slider climbs back after a touch is interrupted" {
  tab = open_blank_tab()
  tab.add_touch_screen()
  tab.visit("/")
  tab.click("Add A")
  wait(2s)
  tab.finger_down(css(".slider > rect"), 4.0, 4.0)
  tab.finger_move(css(".slider > rect"), 4.0, 100.0)
  expect slider_height(tab) == 0.0
  tab.cancel_touch()
  wait(2s)
  expect slider_height(tab) == 1.0
}

test "the slider jumps for someone who has asked for less motion" {
  tab = open_tab("/")
  tab.set_reduced_motion(true)
  tab.click("Add A")
  wait(50ms)
  expect slider_height(tab) == 1.0
}

test "a long zipper that has closed is shown from end to end" {
  set_time_limit(120s)
  tab = open_tab("/?puzzle=circus")
  store_attempt(tab, Garment.circus.set, bottom: Garment.circus.solution)
  tab.reload()
  wait(4s)
  left = drawn_teeth(tab, ".sewn.left")
  expect left.size == 109 and left.starts_with("sdrrd") and left == drawn_teeth(tab, ".sewn.right")
  expect slider_height(tab) > 109.0
}

test "each outline is level with the tooth that it has to match" {
  tab = open_tab("/")
  tab.click("Add B")
  wait(2s)
  outlines = tab.bounding_boxes(css(".outline.left .head"))
  teeth = tab.bounding_boxes(css(".sewn.right .head"))[1..].map(box => box.y + box.height / 2.0)
  expect outlines.size == 2
  for i, box in outlines { expect (box.y + box.height / 2.0 - teeth[i]).abs() < 1.0 }
}

test "a turned segment's letter is upside down, on the tapes and in the chain" {
  tab = open_tab("/")
  tab.click("Add A")
  tab.click("Add B turned")
  expect tab.texts(css(".stage .letter[transform$='rotate(180)']")) == ["B", "B"]
  expect tab.texts(css(".links .turned")) == ["B"]
}

fn middle_of(tab: BrowserTab, selector: Str) -> (F64, F64) {
  box = tab.bounding_boxes(css(selector))[0]
  (box.x + box.width / 2.0, box.y + box.height / 2.0)
}

test "the top hangs from its stop as it will lie, and its tail and preview are below its slider" {
  tab = open_tab("/?puzzle=hoodie")
  add_halves(tab, "B bab")
  wait(2s)
  tab.hover("Add C")
  expect drawn_teeth(tab, ".stage > .sewn.left") == "rsr"
  expect drawn_teeth(tab, ".stage > .sewn.right") == "rsrddrsr"
  expect drawn_teeth(tab, ".outline") == "rsrdd" and slider_height(tab) == 3.0
  expect drawn_teeth(tab, ".preview .left") == "srs"
  expect drawn_teeth(tab, ".preview .right") == "dd"

  (x, y) = middle_of(tab, ".slider > path:first-child")
  expect middle_of(tab, ".sewn.left .patch").0 < x < middle_of(tab, ".sewn.right .patch").0
  expect tab.bounding_boxes(css(".outline")).all(box => box.x < x and box.y > y)
  expect tab.bounding_boxes(css(".preview .head")).all(box => box.y > y)
  expect tab.name_of(css(".stage"))
    == "The top of the zipper, with 3 teeth on the left and 8 on the right"

  // Half a turn of the picture leaves only C's letters the right way up.
  expect tab.texts(css(".stage .letter[transform$='rotate(180)']")) == ["C", "C"]
}

test "the top's slider is pulled upward, and goes back even if the end is switched meanwhile" {
  tab = open_tab("/?puzzle=hoodie")
  tab.resize(1280, 800)
  add_halves(tab, " b")
  wait(2s)
  tab.point_at(css(".slider > rect"), 4.0, 4.0)
  tab.pointer_down()
  tab.point_at(css(".scene"), 300.0, 500.0)
  expect slider_height(tab) == 1.0
  tab.point_at(css(".scene"), 300.0, 1.0)
  expect slider_height(tab) == 0.0
  tab.press("s")
  tab.point_at(css("h1"), 1.0, 1.0)
  tab.pointer_up()
  tab.press("s")
  wait(2s)
  expect slider_height(tab) == 1.0
}

test "a screen reader hears of one tooth, or of several teeth, at either end" {
  (end, piece, name) = each(
    ("Bottom", "B", "The zipper, with 1 tooth on the left and 3 on the right"),
    ("Bottom", "A", "The zipper, with 3 teeth on the left and 1 on the right"),
    ("Top", "B", "The top of the zipper, with 1 tooth on the left and 3 on the right"),
  )
  tab = open_tab("/?puzzle=purse")
  tab.click(end)
  tab.click("Add {piece}")
  expect tab.name_of(css(".stage")) == name
}
