// Which part of the zipper is in view.

// The view begins at the height `bottom`, and is `span` rows tall.
pub data Camera { bottom: F64, span: F64 }

const closest_span = 12.0
const widest_span = 24.0

// Past this many rows, the teeth of a closed zipper would be too small to see.
const widest_overview = 130.0

// How many rows to leave under the slider and over the last tooth, and the fewest to show. A roomy
// view has space to preview one more segment, and a tight one keeps the teeth large on a phone.
pub table Fit | below: F64 | above: F64 | least: F64 {
  roomy       | 4.5        | 4.3        | closest_span
  tight       | 2.4        | 1.0        | 9.0
}

// Under this height there's only cloth.
const lowest_view = -3.4

// Shows the slider, and as much of what's above it as fits.
pub fn Camera.following(slider: F64, rows: Int, fit: Fit) -> Camera {
  span = (F64(rows) - slider + fit.below + fit.above).clamp(fit.least, widest_span)
  Camera { bottom: max(slider - fit.below, lowest_view), span }
}

// Shows a closed zipper from end to end, or the top of one that's too long for that.
pub fn Camera.overview(rows: Int) -> Camera {
  span = (F64(rows) * 1.06 + 7.0).clamp(closest_span, widest_overview)
  Camera { bottom: max((F64(rows) - span) / 2.0, F64(rows) + 3.5 - span), span }
}

// Moves to the middle of some rows, unless they're all in view already.
pub fn Camera.including(self, from: Int, to: Int) -> Camera {
  if @bottom <= F64(from) and F64(to) <= @top() { return self }
  span = (F64(to - from) + 2.0).clamp(closest_span, widest_overview)
  Camera { bottom: (F64(from + to) - span) / 2.0, span }
}

pub fn Camera.top(self) -> F64 { @bottom + @span }

// A little more is drawn than fits, so that nothing is seen to appear at an edge.
pub fn Camera.shows(self, from: Int, to: Int) -> Bool {
  F64(to) > @bottom - 1.0 and F64(from) < @top() + 1.0
}

// Glides part of the way, and snaps to the goal once nobody could see the difference.
pub fn Camera.toward(self, goal: Camera, seconds: F64) -> Camera {
  if (goal.bottom - @bottom).abs() + (goal.span - @span).abs() < 0.02 { return goal }
  share = 1.0 - (-7.0 * seconds).exp()
  Camera {
    bottom: @bottom + (goal.bottom - @bottom) * share,
    span: @span + (goal.span - @span) * share,
  }
}
