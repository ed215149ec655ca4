import test_tabs { BoundingBox, css, open_tab }
import ./puzzle { Garment }
import ./testing/boxes { expect_in_view, window_box }
import ./testing/devices { open_muted }
import ./testing/moves { add_chain }

with test_tabs

const small_phone = window_box(360, 640)
const tools: List<Str> = ["Turn", "Remove"]

// The browser rounds a share of a row to a fraction of a pixel.
fn is_near(a: F64, b: F64) -> Bool { (a - b).abs() < 0.1 }

fn expect_one_size(boxes: [BoundingBox]) {
  for box in boxes {
    expect is_near(box.width, boxes[0].width) and is_near(box.height, boxes[0].height)
  }
}

test "on a small phone, the tray's buttons are one size, and leave room for Turn and Remove" {
  (address, count) =
    each(("/?puzzle=hoodie", 6), ("/?puzzle=backpack", 8), ("/?set=r-rd.d-ds.s-sr.rd-d.ds-s", 10))
  tab = open_tab(address)
  tab.resize(360, 640)
  expect tab.count(css(".piece")) == count and not tab.overflows_horizontally(css("html"))
  expect_one_size(tab.bounding_boxes(css(".piece")))
  if count == 6 { expect_in_view(tab, tools, small_phone) }
}

// Whether the second box comes straight after the first, in its row or in its column.
fn are_neighbors(a: BoundingBox, b: BoundingBox) -> Bool {
  (is_near(a.y, b.y) and 0.0 <= b.x - (a.x + a.width) < 10.0)
    or (is_near(a.x, b.x) and 0.0 <= b.y - (a.y + a.height) < 10.0)
}

test "in any window, the tray's buttons are one size, with each segment next to its turned self" {
  set_time_limit(120s)
  count = each(1..=5)
  tab = open_tab("/?set={["r-rd", "d-dsrs", "s-sr", "rd-d", "dsr-s"][..count].join(".")}")
  for width in [360, 375, 412, 480, 568, 640, 768, 832, 833, 1024, 1280, 1920] {
    for height in [320, 512, 640, 1080] {
      tab.resize(width, height)
      boxes = tab.bounding_boxes(css(".piece"))
      labels = tab.bounding_boxes(css(".piece small"))
      expect boxes.size == 2 * count
      expect_one_size(boxes)
      for at in 0..boxes.size by 2 { expect are_neighbors(boxes[at], boxes[at + 1]) }
      for at, box in boxes { expect labels[at].width <= box.width }
      expect not tab.overflows_horizontally(css("html"))
        and not tab.overflows_horizontally(css(".tray"))
    }
  }
}

test "with up to three segments, a small phone shows Turn and Remove through a whole game" {
  set_time_limit(120s)
  supplied = Garment.all
    .filter(garment => garment.puzzle().segments.size <= 3)
    .map(garment => ("/?puzzle={garment.name}", "{garment.solution}"))
  (address, solution) = each(supplied + [("/?set=r-rrrr", "Aa")])
  tab = open_muted(address)
  tab.resize(360, 640)
  expect_in_view(tab, tools, small_phone)
  add_chain(tab, solution[..1])
  tab.click("Hint")
  expect_in_view(tab, tools, small_phone)
  add_chain(tab, solution[1..])
  expect_in_view(tab, tools, small_phone)

  // Turning the last segment usually jams, and a hint then has more to say.
  tab.press("t")
  tab.press("h")
  expect_in_view(tab, tools, small_phone)
}
