// A chain that's being built from both ends, and when its halves become one.
//
// The top half is kept in finished order, and is worked on in one of two shapes:
// - It's read downward by `zipper` and `in_order`. The left tape stays on the left, where the
//   player sees it, so the status line, the aim and the picture use this shape.
// - It's mirrored by `seen_from`, `view` and `facing`. That swaps its tapes, but makes it an
//   ordinary chain that grows upward, so hints, loops, Unjam and dimming are written and proved for
//   one direction alone. Their answers name no tape, and nothing that does may use this shape.
// The two jam or close at the same tooth (`mirroring_swaps_and_reverses_the_tapes` in zipper.stet).
import ./segment { Segment, mirrored }
import ./zipper { State, Zipper, closes, is_solution }

pub type End = bottom | top

pub fn End.other(self) -> End {
  if self == :bottom { :top } else { :bottom }
}

// A half's segments, or a segment's teeth, in the order that this end's slider comes to them.
pub fn End.in_order<T: Copy>(self, items: [T]) -> List<T> {
  if self == :top { items.reversed() } else { items }
}

// The teeth of this end's half, from its own stop toward the gap.
pub fn End.zipper(self, half: [Segment]) -> Zipper {
  if self == :top { Zipper.from_top(half) } else { Zipper(half) }
}

// A piece as it lies in `view`'s chain, or one from there as it lies in the half.
pub fn End.facing(self, piece: Segment) -> Segment {
  if self == :top { piece.turned() } else { piece }
}

// A chain that grows upward from this end, which at the top is its mirror.
pub fn End.view(self, chain: [Segment]) -> List<Segment> {
  if self == :top { mirrored(chain) } else { chain }
}

// Both are in finished order, from the bottom up, so the gap comes after one and before the other.
pub data Halves { bottom: List<Segment> = [], top: List<Segment> = [] }

pub fn Halves.half(self, end: End) -> [Segment] {
  if end == :bottom { @bottom } else { @top }
}

pub fn Halves.seen_from(self, end: End) -> List<Segment> { end.view(@half(end)) }

pub fn Halves.zipper(self, end: End) -> Zipper { end.zipper(@half(end)) }

// Whether the half at this end would be free of jams, with the piece added.
pub fn Halves.fits(self, end: End, piece: Segment) -> Bool {
  Zipper(@seen_from(end)).fits(end.facing(piece))
}

// The other half's state, but with its tail replaced by the one that would meet it from this end.
pub fn Halves.aim(self, end: End) -> State {
  spec other = @zipper(end.other()).state()
  claim if other is :open(_, _) { result is :open(_, _) } else { result == other }

  // The halves close exactly when this end's tail is the one that's aimed for.
  claim if @zipper(end) returns mine {
    result is not :open(_, _) or is_solution(@bottom + @top) == (mine.state() == result)
  }

  @zipper(end.other()).state().counterpart()
}

// Replaces the other half with this end's, turned end for end.
pub fn Halves.mirrored_from(self, end: End) -> Halves {
  claim result.half(end) == @half(end) and result.half(end.other()) == mirrored(@half(end))

  if end == :bottom {
    Halves { bottom: @bottom, top: mirrored(@bottom) }
  } else {
    Halves { bottom: mirrored(@top), top: @top }
  }
}

// What the halves become after an edit at this end.
pub fn Halves.settled(self, end: End) -> Halves {
  claim result
    == if is_solution(@bottom + @top) {
      Halves { bottom: @bottom + @top }
    } else if is_solution(@half(end)) {
      Halves { bottom: @half(end) }
    } else {
      self
    }

  // Nothing of the player's is ever moved or dropped, except to win.
  claim result == self or (is_solution(result.bottom) and result.top.is_empty())

  // No half is left closed with another beside it, so a win is always the whole of what's listed.
  claim if not is_solution(@half(end.other())) {
    not is_solution(result.top) and (result.top.is_empty() or not is_solution(result.bottom))
  }

  // Without a top half, there's nothing to settle.
  claim if @top.is_empty() { result == self }

  whole = @bottom + @top
  if closes(whole) { return Halves { bottom: whole } }
  if closes(@half(end)) { return Halves { bottom: @half(end) } }
  self
}

// The first of the pieces that would close the zipper, if it were put in the gap.
pub fn Halves.missing_piece(self, pieces: [Segment]) -> Segment? {
  claim (result is none) == every piece in pieces { not is_solution(@bottom + [piece] + @top) }
  claim if result is some(found) {
    is_solution(@bottom + [found] + @top) and any at, piece in pieces {
      piece == found
        and every earlier in pieces[..at] { not is_solution(@bottom + [earlier] + @top) }
    }
  }

  pieces.first_where(piece => closes(copy @bottom + [piece] + copy @top))
}
