// Whether a box on the screen is in view, or clear of another.
import test_tabs { BoundingBox, BrowserTab }

pub fn window_box(width: Int, height: Int) -> BoundingBox {
  BoundingBox { x: 0.0, y: 0.0, width: F64(width), height: F64(height) }
}

// The box may still have to be scrolled up or down to.
pub fn is_within_sideways(box: BoundingBox, frame: BoundingBox) -> Bool {
  box.x >= frame.x and box.x + box.width <= frame.x + frame.width
}

pub fn is_within(box: BoundingBox, frame: BoundingBox) -> Bool {
  is_within_sideways(box, frame)
    and box.y >= frame.y
    and box.y + box.height <= frame.y + frame.height
}

// Each match of each target shows whole in the frame, without scrolling.
pub fn expect_in_view(tab: BrowserTab, targets: [Str], frame: BoundingBox) {
  for target in targets {
    boxes = tab.bounding_boxes(target)
    expect not boxes.is_empty()
    for box in boxes { expect is_within(box, frame) }
  }
}

// Unlike `overlaps`, this lets no box off for having no width or no height.
fn are_apart(a: BoundingBox, b: BoundingBox) -> Bool {
  a.x >= b.x + b.width or b.x >= a.x + a.width or a.y >= b.y + b.height or b.y >= a.y + a.height
}

pub fn expect_clear_of(boxes: [BoundingBox], others: [BoundingBox]) {
  for box in boxes {
    for other in others { expect are_apart(box, other) }
  }
}

pub fn expect_clear_of_each_other(boxes: [BoundingBox]) {
  for at, box in boxes { expect_clear_of([box], boxes[..at]) }
}
