import test_tabs { BoundingBox, BrowserTab, css, open_tab }

with test_tabs

// The browser rounds a share of a row to a fraction of a pixel.
fn is_near(a: F64, b: F64) -> Bool { (a - b).abs() < 0.1 }

fn expect_one_size(boxes: [BoundingBox]) {
  for box in boxes {
    expect is_near(box.width, boxes[0].width) and is_near(box.height, boxes[0].height)
  }
}

fn expect_tools_in_view(tab: BrowserTab) {
  for tool in ["Turn", "Remove"] {
    box = tab.bounding_box(tool)
    expect box.y + box.height <= 640.0
  }
}

test "on a small phone, the tray's buttons are one size, and leave room for Turn and Remove" {
  (address, count) =
    each(("/?puzzle=hoodie", 6), ("/?puzzle=backpack", 8), ("/?set=r-rd.d-ds.s-sr.rd-d.ds-s", 10))
  tab = open_tab(address)
  tab.resize(360, 640)
  expect tab.count(css(".piece")) == count and not tab.overflows_horizontally(css("html"))
  expect_one_size(tab.bounding_boxes(css(".piece")))
  if count == 6 { expect_tools_in_view(tab) }
}
