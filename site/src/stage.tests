import test_tabs { css, open_blank_tab, open_tab, wait }
import ./puzzle { Garment }
import ./reading { drawn_teeth, slider_height }

with test_tabs

test "the tapes show the chain's teeth, and the tail is outlined on the one that's behind" {
  tab = open_tab("/")
  tab.click("Add A")
  tab.click("Add B turned")
  wait(2s)
  expect drawn_teeth(tab, ".sewn.left") == "srdrdr" and drawn_teeth(tab, ".sewn.right") == "sr"
  expect drawn_teeth(tab, ".outline.right") == "drdr" and drawn_teeth(tab, ".outline.left") == ""
  expect slider_height(tab) == 2.0

  slider = tab.bounding_box(css(".slider > path:first-child"))
  expect tab.bounding_boxes(css(".outline")).all(box => box.x > slider.x + slider.width / 2.0)
  expect tab.bounding_boxes(css(".sewn.left .patch")).all(box => box.x < slider.x)
}

test "the tray shows each segment both ways up" {
  tab = open_tab("/")
  expect drawn_teeth(tab, "[aria-label='Add A'] .left") == "srd"
  expect drawn_teeth(tab, "[aria-label='Add A'] .right") == "s"
  expect drawn_teeth(tab, "[aria-label='Add A turned'] .left") == "s"
  expect drawn_teeth(tab, "[aria-label='Add A turned'] .right") == "drs"
}

test "the slider stops under the first mismatch, which is marked" {
  tab = open_tab("/")
  for name in ["Add A", "Add A", "Add B"] { tab.click(name) }
  wait(2s)
  expect slider_height(tab) == 1.0
  expect tab.attribute(css(".jam"), "transform") == "translate(0 -57)"
}

test "the slider can be pulled down, but never up past a mismatch" {
  tab = open_tab("/")
  for name in ["Add B", "Add A turned", "Add A"] { tab.click(name) }
  wait(2s)
  expect slider_height(tab) == 1.0

  tab.point_at(css(".slider > rect"), 4.0, 4.0)
  tab.pointer_down()
  tab.point_at(css(".stage"), 0.0, -200.0)
  expect slider_height(tab) == 1.0
  tab.point_at(css(".stage"), 0.0, 100.0)
  wait(1s)
  expect slider_height(tab) == 0.0
  tab.pointer_up()
  wait(2s)
  expect slider_height(tab) == 1.0
}

test "the slider climbs back after a touch is interrupted" {
  tab = open_blank_tab()
  tab.add_touch_screen()
  tab.visit("/")
  tab.click("Add A")
  wait(2s)
  tab.finger_down(css(".slider > rect"), 4.0, 4.0)
  tab.finger_move(css(".slider > rect"), 4.0, 100.0)
  expect slider_height(tab) == 0.0
  tab.cancel_touch()
  wait(2s)
  expect slider_height(tab) == 1.0
}

test "the slider jumps for someone who has asked for less motion" {
  tab = open_tab("/")
  tab.set_reduced_motion(true)
  tab.click("Add A")
  wait(50ms)
  expect slider_height(tab) == 1.0
}

test "a long zipper that has closed is shown from end to end" {
  set_time_limit(120s)
  tab = open_tab("/?puzzle=circus")
  tab.store(
    :local,
    "zipper.progress",
    `{"attempts":{"d-rds.rds-s.dds-rr":{"draft":"?"}}}`.replace("?", Garment.circus.solution),
  )
  tab.reload()
  wait(4s)
  left = drawn_teeth(tab, ".sewn.left")
  expect left.size == 109 and left.starts_with("sdrrd") and left == drawn_teeth(tab, ".sewn.right")
  expect slider_height(tab) > 109.0
}

test "each outline is level with the tooth that it has to match" {
  tab = open_tab("/")
  tab.click("Add B")
  wait(2s)
  outlines = tab.bounding_boxes(css(".outline.left .head"))
  teeth = tab.bounding_boxes(css(".sewn.right .head"))[1..].map(box => box.y + box.height / 2.0)
  expect outlines.size == 2
  for i, box in outlines { expect (box.y + box.height / 2.0 - teeth[i]).abs() < 1.0 }
}

test "a turned segment's letter is upside down, on the tapes and in the chain" {
  tab = open_tab("/")
  tab.click("Add A")
  tab.click("Add B turned")
  expect tab.texts(css(".stage .letter[transform$='rotate(180)']")) == ["B", "B"]
  expect tab.texts(css(".links .turned")) == ["B"]
}
