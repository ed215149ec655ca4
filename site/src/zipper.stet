// The rules of the game: how far the slider climbs, what's left over, and when the zipper closes.
import ./segment { Segment, Side, Tooth, mirrored }

// A chain is a list of segments, from the bottom up. These are its complete lists of teeth.
pub spec fn left_teeth(chain: [Segment]) -> [Tooth] { chain.flat_map(segment => segment.left) }
pub spec fn right_teeth(chain: [Segment]) -> [Tooth] { chain.flat_map(segment => segment.right) }

pub spec fn is_solution(chain: [Segment]) -> Bool {
  left_teeth(chain) == right_teeth(chain) and left_teeth(chain).size > 0
}

// Whether some row has two teeth that differ.
pub spec fn has_mismatch(chain: [Segment]) -> Bool {
  any row in 0..min(left_teeth(chain).size, right_teeth(chain).size) {
    left_teeth(chain)[row] != right_teeth(chain)[row]
  }
}

// Counts the pairs of teeth that agree, from the bottom up to the first mismatch.
pub fn count_agreeing(left: [Tooth], right: [Tooth]) -> Size {
  claim result <= left.size and result <= right.size
  claim every row in 0..result { left[row] == right[row] }
  claim result == left.size or result == right.size or left[result] != right[result]

  rows = min(left.size, right.size)
  for row in 0..rows {
    if left[row] != right[row] { return row }
  }

  rows
}

// `slider` is the number of pairs of teeth that the slider has joined.
pub type Zipper {
  pub readonly left: List<Tooth>,
  pub readonly right: List<Tooth>,
  pub readonly slider: Size,
}
  // The slider never passes a mismatch, or the end of a tape.
  claim @slider <= @left.size and @slider <= @right.size
  claim every row in 0..@slider { @left[row] == @right[row] }
  // Nothing else stops it.
  claim @slider == @left.size or @slider == @right.size or @left[@slider] != @right[@slider]

pub fn Zipper.new(chain: [Segment]) -> Zipper {
  claim result.left == left_teeth(chain) and result.right == right_teeth(chain)

  left = chain.flat_map(segment => segment.left)
  right = chain.flat_map(segment => segment.right)
  slider = count_agreeing(left, right)
  Zipper { left, right, slider }
}

// The chain as a second slider meets it, on its way down from the top stop. halves.stet says how
// this differs from the chain's mirror.
pub fn Zipper.from_top(chain: [Segment]) -> Zipper {
  claim result.left == left_teeth(chain).reversed()
  claim result.right == right_teeth(chain).reversed()

  left = chain.flat_map(segment => segment.left).reversed()
  right = chain.flat_map(segment => segment.right).reversed()
  slider = count_agreeing(left, right)
  Zipper { left, right, slider }
}

pub fn Zipper.teeth(self, side: Side) -> [Tooth] {
  if side == :left { @left } else { @right }
}

// The length of the longer tape.
pub fn Zipper.rows(self) -> Size { max(@left.size, @right.size) }

// What stopped the slider. While the zipper is open, `tail` is what the side that's `behind` needs.
pub type State =
  | empty
  | open(behind: Side, tail: List<Tooth>)
  | jammed(left: Tooth, right: Tooth)
  | closed

pub fn Zipper.state(self) -> State {
  claim (result is :closed) == (@left == @right and @left.size > 0)
  claim match result {
    :empty => @left.is_empty() and @right.is_empty()
    :open(:left, tail) => tail.size > 0 and @left + tail == @right
    :open(:right, tail) => tail.size > 0 and @right + tail == @left
    :jammed(left, right) =>
      left != right and @left.get(@slider) == left and @right.get(@slider) == right
    :closed => @slider == @left.size
  }

  match (@left.get(@slider), @right.get(@slider)) {
    (some(left), some(right)) => :jammed(left, right)
    (some(_), none) => :open(:right, @left[@slider..])
    (none, some(_)) => :open(:left, @right[@slider..])
    (none, none) => if @slider == 0 { :empty } else { :closed }
  }
}

// The state that would meet this one from the other end: the tape that's ahead here is behind
// there, and by the same teeth, which it comes to in the opposite order.
pub fn State.counterpart(self) -> State {
  if self is :open(behind, tail) { :open(behind.other(), tail.reversed()) } else { self }
}

// Whether the teeth would still agree as far as they both go, with this piece added.
pub fn Zipper.fits(self, piece: Segment) -> Bool {
  claim result
    == every row in 0..min(@left.size + piece.left.size, @right.size + piece.right.size) {
      (@left + piece.left)[row] == (@right + piece.right)[row]
    }

  left = @left + piece.left
  right = @right + piece.right
  count_agreeing(left, right) == min(left.size, right.size)
}

// The number of segments that come before the one that jams the slider.
pub fn count_fitting(chain: [Segment]) -> Size {
  // That's the longest start of the chain that isn't jammed.
  claim result <= chain.size and not has_mismatch(chain[..result])
  claim every count in result + 1..=chain.size { has_mismatch(chain[..count]) }

  // So taking back the rest never costs the player a way to win.
  claim every more: List<Segment> {
    every count in result + 1..=chain.size { not is_solution(chain[..count] + more) }
  }

  for at, piece in chain {
    if not Zipper(chain[..at]).fits(piece) { return at }
  }

  chain.size
}

pub fn closes(chain: [Segment]) -> Bool {
  claim result == is_solution(chain)

  Zipper(chain).state() is :closed
}

// The page offers to take a jam back, so building on one must never be the way to win.
pub proof fn a_jam_is_final(chain: [Segment], more: [Segment]) {
  claim if Zipper(chain).state() is :jammed(_, _) { not is_solution(chain + more) }
}

pub proof fn only_a_mismatch_jams(chain: [Segment]) {
  claim (Zipper(chain).state() is :jammed(_, _)) == has_mismatch(chain)
}

// So a chain jams or closes from the top just as its mirror does from the bottom.
pub proof fn mirroring_swaps_and_reverses_the_tapes(chain: [Segment]) {
  claim left_teeth(mirrored(chain)) == right_teeth(chain).reversed()
  claim right_teeth(mirrored(chain)) == left_teeth(chain).reversed()
  claim is_solution(mirrored(chain)) == is_solution(chain)

  if chain.size > 0 {
    mirroring_swaps_and_reverses_the_tapes(chain[1..])
    prove mirrored(chain) == mirrored(chain[1..]) + [chain[0].turned()]
    prove chain == [chain[0]] + chain[1..]
  }
}

pub proof fn growing_down_mirrors_growing_up(top: [Segment], more: [Segment]) {
  claim is_solution(more + top) == is_solution(mirrored(top) + mirrored(more))
  claim is_solution(mirrored(more) + top) == is_solution(mirrored(top) + more)

  mirroring_swaps_and_reverses_the_tapes(top)
  mirroring_swaps_and_reverses_the_tapes(more)
  prove left_teeth(mirrored(top) + mirrored(more)) == right_teeth(more + top).reversed()
  prove right_teeth(mirrored(top) + mirrored(more)) == left_teeth(more + top).reversed()
  prove left_teeth(mirrored(top) + more) == right_teeth(mirrored(more) + top).reversed()
  prove right_teeth(mirrored(top) + more) == left_teeth(mirrored(more) + top).reversed()
}
