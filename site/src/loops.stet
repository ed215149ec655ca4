// Finds a run of segments that got the player nowhere.
import ./halves { End, Halves }
import ./segment { Segment, Tooth }
import ./zipper {
  State, Zipper, growing_down_mirrors_growing_up, has_mismatch, is_solution, left_teeth,
  mirroring_swaps_and_reverses_the_tapes, right_teeth,
}

// The segments from `from` up to `to`, which isn't one of them.
pub data Loop { from: Size, to: Size } where from < to

pub fn Loop.size(self) -> Size { @to - @from }

pub fn Loop.has(self, at: Size) -> Bool { @from <= at < @to }

// The teeth on each tape that have none opposite them.
pub spec fn tail_of(chain: [Segment]) -> ([Tooth], [Tooth]) {
  rows = min(left_teeth(chain).size, right_teeth(chain).size)
  (left_teeth(chain)[rows..], right_teeth(chain)[rows..])
}

// No loop reaches past a jam, since from there each segment only adds to the unmatched teeth.
pub spec fn is_loop(chain: [Segment], from: Int, to: Int) -> Bool {
  0 <= from < to <= chain.size
    and not has_mismatch(chain[..to])
    and tail_of(chain[..from]) == tail_of(chain[..to])
}

// The whole of a closed zipper is a loop too, but cutting that would undo the win.
pub spec fn can_cut(chain: [Segment], from: Int, to: Int) -> Bool {
  is_loop(chain, from, to) and not (is_solution(chain) and to - from == chain.size)
}

// The loop that's completed first. Every start's unmatched teeth are read off the whole chain's
// tapes, since zipping up each start by itself would be too slow for a long chain.
pub fn find(chain: [Segment]) -> Loop? {
  claim (result is none) == every to in 0..=chain.size {
    every from in 0..to { not can_cut(chain, from, to) }
  }

  claim if result is some(found) {
    can_cut(chain, found.from, found.to) and every to in 0..=found.to {
      every from in 0..to {
        not is_loop(chain, from, to) or (from == found.from and to == found.to)
      }
    }
  }

  zipper = Zipper(chain)
  var tails: List<([Tooth], [Tooth])> = [([], [])]
  var left = 0, right = 0
  for at, piece in chain {
    invariant left == left_teeth(chain[..at]).size and right == right_teeth(chain[..at]).size
    invariant tails.size == at + 1
      and every count, known in tails { known == tail_of(chain[..count]) }
    invariant every to in 0..=at {
      every from in 0..to { not is_loop(chain, from, to) }
    }

    left += piece.left.size
    right += piece.right.size
    joined = min(left, right)
    prove every to in at + 1..=chain.size {
      left_teeth(chain[..to]).size >= left and right_teeth(chain[..to]).size >= right
    }

    prove every to in 0..=chain.size {
      has_mismatch(chain[..to])
        == (min(left_teeth(chain[..to]).size, right_teeth(chain[..to]).size) > zipper.slider)
    }

    if joined > zipper.slider { return none }

    tail = (zipper.left[joined..left], zipper.right[joined..right])
    prove tail == tail_of(chain[..at + 1]) and not has_mismatch(chain[..at + 1])
    prove every from in 0..=at { is_loop(chain, from, at + 1) == (tails[from] == tail) }
    prove every later in 0..=at {
      every earlier in 0..later { tails[earlier] != tails[later] }
    }

    if tails.find(tail) is some(from) {
      is_whole = from == 0 and at + 1 == chain.size
      return if is_whole { none } else { Loop { from, to: at + 1 } }
    }

    tails.push(tail)
  }

  none
}

// Whatever comes after a loop fares just as it would have without it.
proof fn a_loop_gets_nowhere(chain: [Segment], from: Int, to: Int, more: [Segment]) {
  require is_loop(chain, from, to)

  spec (without, whole) = (chain[..from] + more, chain[..to] + more)
  claim has_mismatch(without) == has_mismatch(whole) and tail_of(without) == tail_of(whole)
  claim (left_teeth(without) == right_teeth(without)) == (left_teeth(whole) == right_teeth(whole))
}

proof fn cutting_keeps_the_tail(chain: [Segment], from: Int, to: Int, more: [Segment]) {
  require can_cut(chain, from, to)

  spec rest = chain[..from] + chain[to..]
  claim rest.size > 0
    and has_mismatch(rest) == has_mismatch(chain)
    and tail_of(rest) == tail_of(chain)
  claim is_solution(rest) == is_solution(chain)
  claim is_solution(rest + more) == is_solution(chain + more)

  a_loop_gets_nowhere(chain, from, to, chain[to..])
  prove rest.size > 0
  prove left_teeth(rest).size > 0 and left_teeth(chain).size > 0
}

// Whether both have the same tail, or are both closed, empty or jammed.
pub spec fn read_alike(one: State, other: State) -> Bool {
  if one is :jammed(_, _) { other is :jammed(_, _) } else { one == other }
}

proof fn the_tail_gives_the_state(halves: Halves, end: End) {
  spec seen = halves.seen_from(end)
  spec (left, right) = (tail_of(seen).0, tail_of(seen).1)
  claim match halves.zipper(end).state() {
    :empty => seen.size == 0
    :jammed(_, _) => has_mismatch(seen)
    :closed => not has_mismatch(seen) and left == [] and right == []
    :open(behind, tail) => not has_mismatch(seen)
      and tail.size > 0
      and if (behind == :left) == (end == :bottom) {
        left == [] and right == tail
      } else {
        left == tail and right == []
      }
  }

  mirroring_swaps_and_reverses_the_tapes(halves.top)
}

// `after` is `before` with a loop cut out, whose positions count from the stop at this end.
pub proof fn cutting_loses_nothing(before: Halves, after: Halves, end: End, run: Loop) {
  spec seen = before.seen_from(end)

  require can_cut(seen, run.from, run.to)
  require after.seen_from(end) == seen[..run.from] + seen[run.to..]
  require after.half(end.other()) == before.half(end.other())

  claim read_alike(before.zipper(end).state(), after.zipper(end).state())
  claim is_solution(after.half(end)) == is_solution(before.half(end))
  claim is_solution(after.bottom + after.top) == is_solution(before.bottom + before.top)

  cutting_keeps_the_tail(seen, run.from, run.to, end.view(before.half(end.other())))

  // The two tails are the same, and a tail settles what the status line says.
  the_tail_gives_the_state(before, end)
  the_tail_gives_the_state(after, end)

  mirroring_swaps_and_reverses_the_tapes(before.top)
  mirroring_swaps_and_reverses_the_tapes(after.top)
  growing_down_mirrors_growing_up(before.top, before.bottom)
  growing_down_mirrors_growing_up(after.top, after.bottom)
}
