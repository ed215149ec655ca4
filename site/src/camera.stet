// Which part of the zipper is in view.

// The view begins at the height `bottom`, and is `span` rows tall.
pub data Camera { bottom: F64, span: F64 }

const closest_span = 12.0
const widest_span = 24.0

// There's room under the slider for its pull, and over the last tooth for one more segment.
const room_below = 4.0
const room_above = 4.5

// Shows the slider, and as much of what's above it as fits.
pub fn Camera.following(slider: F64, rows: Int) -> Camera {
  span = (F64(rows) - slider + room_below + room_above).clamp(closest_span, widest_span)
  Camera { bottom: slider - room_below, span }
}

pub fn Camera.top(self) -> F64 { @bottom + @span }

// A little more is drawn than fits, so that nothing is seen to appear at an edge.
pub fn Camera.shows(self, from: Int, to: Int) -> Bool {
  F64(to) > @bottom - 1.0 and F64(from) < @top() + 1.0
}
