// What comes next in a chain depends only on its unmatched tail, so a search can forget the rest.
import ./segment { Segment, Tooth }
import ./zipper { count_agreeing, left_teeth, right_teeth }

// Without this limit, a search of a set whose tail only ever grows would fill the memory.
const longest_tail = 64

// The teeth above the slider.
pub data Tail { left: List<Tooth> = [], right: List<Tooth> = [] }
  where left.size + right.size <= longest_tail and (left.is_empty() or right.is_empty())

pub type Outcome = jammed | level | uneven(Tail) | too_long

pub fn compare(left: [Tooth], right: [Tooth]) -> Outcome {
  joined = count_agreeing(left, right)
  if joined < left.size and joined < right.size { return :jammed }
  if left.size == right.size { return :level }
  if left.size + right.size - 2 * joined > longest_tail { return :too_long }
  :uneven(Tail { left: left[joined..], right: right[joined..] })
}

pub fn Tail.after(self, piece: Segment) -> Outcome {
  compare(@left + piece.left, @right + piece.right)
}

// Whether the two sides come out identical when these segments are added.
pub spec fn finishes(tail: Tail, more: [Segment]) -> Bool {
  tail.left + left_teeth(more) == tail.right + right_teeth(more)
}

pub spec fn is_made_of(pieces: [Segment], chain: [Segment]) -> Bool {
  chain.all(piece => pieces.has(piece))
}

// Whether an outcome tells the truth about what adding `more` does.
pub spec fn foretells(outcome: Outcome, more: [Segment], ends_identical: Bool) -> Bool {
  match outcome {
    :jammed => not ends_identical
    :level => ends_identical == finishes(Tail {}, more)
    :uneven(tail) => ends_identical == finishes(tail, more) and not finishes(tail, [])
    :too_long => true
  }
}

// Forgetting the joined teeth after each piece loses nothing.
pub proof fn one_piece_at_a_time(tail: Tail, more: [Segment]) {
  require more.size > 0
  claim foretells(tail.after(more[0]), more[1..], finishes(tail, more))

  left = tail.left + more[0].left
  right = tail.right + more[0].right
  prove tail.left + left_teeth(more) == left + left_teeth(more[1..])
  prove tail.right + right_teeth(more) == right + right_teeth(more[1..])
}

// Whether adding the piece either jams or leaves one of the keys of `tails`.
pub spec fn stays_in(tails: Map<Tail, Size>, tail: Tail, piece: Segment) -> Bool {
  match tail.after(piece) {
    :jammed => true
    :uneven(next) => tails.has(next)
    :level | :too_long => false
  }
}

// If no piece leads out of a set of tails, a chain that gets into it can never close.
pub proof fn nothing_leaves_a_trap(
  trap: Map<Tail, Size>,
  pieces: [Segment],
  tail: Tail,
  more: [Segment],
) {
  require every inside, _ in trap {
    every piece in pieces { stays_in(trap, inside, piece) }
  }

  require trap.has(tail)
  claim if more.size > 0 and is_made_of(pieces, more) { not finishes(tail, more) }

  if more.size > 0 and is_made_of(pieces, more) {
    one_piece_at_a_time(tail, more)
    if tail.after(more[0]) is :uneven(next) { nothing_leaves_a_trap(trap, pieces, next, more[1..]) }
  }
}
