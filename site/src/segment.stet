// The parts that a zipper is made of.

pub const longest_run = 4
pub const most_segments = 5

pub type Side = left | right

pub fn Side.other(self) -> Side {
  if self == :left { :right } else { :left }
}

// Each shape looks the same upside down, so turning a segment never changes a tooth.
pub type Tooth = round | diamond | square

// The teeth on one tape of a segment, from the bottom up.
pub type Run = List<Tooth> where 1 <= it.size <= longest_run

// A segment's position in its set, which the page shows as a letter.
pub type Label = Int where 0 <= it < most_segments

pub data Segment { label: Label, left: Run, right: Run, is_turned: Bool = false }
  where left.size != right.size

// Turning a segment end for end is half a turn on the table. Its top becomes its bottom, and its
// left tape becomes its right.
pub fn Segment.turned(self) -> Segment {
  claim result.left == @right.reversed() and result.right == @left.reversed()
  claim result.label == @label and result.is_turned != @is_turned

  Segment {
    label: @label,
    left: @right.reversed(),
    right: @left.reversed(),
    is_turned: not @is_turned,
  }
}

pub proof fn turning_twice_changes_nothing(segment: Segment) {
  claim segment.turned().turned() == segment
}

// A whole chain, turned end for end.
pub fn mirrored(chain: [Segment]) -> List<Segment> {
  claim result.size == chain.size
  claim every at, piece in result { piece == chain[chain.size - 1 - at].turned() }

  chain.reversed().map(piece => piece.turned())
}

pub fn Segment.run(self, side: Side) -> [Tooth] {
  if side == :left { @left } else { @right }
}

// A set has from one to five segments, which lie unturned and are labeled in order.
pub fn is_set(segments: [Segment]) -> Bool {
  1 <= segments.size <= 5
    and every at, segment in segments { segment.label == at and not segment.is_turned }
}

// Every piece that a chain may use: each segment as it lies, and then turned.
pub fn both_ways(segments: [Segment]) -> List<Segment> {
  claim every segment in segments { result.has(segment) and result.has(segment.turned()) }
  claim every piece in result {
    any segment in segments { piece == segment or piece == segment.turned() }
  }

  segments.flat_map(segment => [segment, segment.turned()])
}
