// Where the parts of the zipper are drawn. A height is a number of rows above the first tooth, and
// a distance is in the picture's units, outward from the edge where a tape's teeth meet the
// other's.
import ./halves { End }
import ./segment { Segment, Side }

pub const row_height = 38.0

pub fn y_of(height: F64) -> F64 { -height * row_height }

pub fn outward(side: Side) -> F64 {
  if side == :left { -1.0 } else { 1.0 }
}

// The tapes of the half at `end` are joined below the slider, and fall apart above it.
pub data Opening { slider: F64, end: End }

// Either half is drawn growing upward, and the top's picture is then given half a turn. So there a
// tape is drawn opposite the side where it's to be seen.
pub fn Opening.drawn_on(self, side: Side) -> Side {
  if @end == :top { side.other() } else { side }
}

// A letter is to be seen upside down just if its piece is turned, after that half turn too.
pub fn Opening.draws_upside_down(self, piece: Segment) -> Bool { piece.is_turned != (@end == :top) }

// The tapes in the order that they're painted, which decides whose teeth overlap where they mesh.
pub fn Opening.sides(self) -> List<Side> { Side.all.map(side => @drawn_on(side)) }

// The tapes begin to part inside the slider, this many rows below its top.
const throat = 0.9

fn Opening.half_gap(self, height: F64) -> F64 {
  above = max(height - @slider + throat, 0.0)
  50.0 * above * above / (above * above + 3.0) + 1.4 * above
}

pub fn Opening.x_of(self, side: Side, height: F64, distance: F64) -> F64 {
  outward(@drawn_on(side)) * (@half_gap(height) + distance)
}

// The two teeth of a row are level while they're apart, and mesh one above the other once joined.
pub fn Opening.tooth_at(self, side: Side, row: Int) -> (F64, F64) {
  middle = F64(row) + 0.5
  meshed = max(1.0 - @half_gap(middle) / 18.0, 0.0)
  height = middle + 0.25 * meshed * outward(@drawn_on(side))
  (@x_of(side, height, 1.5), y_of(height))
}

// The points of a line that follows a tape. It's straight except near the slider.
fn Opening.points(self, side: Side, from: F64, to: F64, distance: F64) -> List<Text> {
  bends = List.filled_by(36, step => @slider - throat + F64(step * step) / 60.0)
  heights = [from] + bends.filter(height => from < height < to) + [to]
  heights.map(height => "{@x_of(side, height, distance).to_fixed(1)},{y_of(height).to_fixed(1)}")
}

pub fn Opening.seam(self, side: Side, from: F64, to: F64, distance: F64) -> Text {
  @points(side, from, to, distance).join(" ")
}

pub fn Opening.strip(self, side: Side, from: F64, to: F64, inner: F64, outer: F64) -> Text {
  (@points(side, from, to, inner) + @points(side, from, to, outer).reversed()).join(" ")
}

// The rows that one segment of a chain takes up on one tape.
pub data Stretch { from: Int, to: Int }

pub fn stretches(chain: [Segment], side: Side) -> List<Stretch> {
  var found = List<Stretch>(), from = 0
  for segment in chain {
    to = from + segment.run(side).size
    found.push(Stretch { from, to })
    from = to
  }

  found
}

// The rows between a segment's lowest tooth and its highest, on either tape.
pub fn extent(chain: [Segment], at: Size) -> Stretch {
  left = stretches(chain, :left)[at]
  right = stretches(chain, :right)[at]
  Stretch { from: min(left.from, right.from), to: max(left.to, right.to) }
}
