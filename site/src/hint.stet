// Finds a way to close the zipper that keeps as much as it can of the player's own chain.
import ./halves { End, Halves }
import ./progress { Progress }
import ./puzzle { Puzzle }
import ./reach { runs_out }
import ./search { search }
import ./segment { Segment, mirrored }
import ./tail { is_made_of }
import ./zipper { has_mismatch, is_solution }

const hint_budget = 3000

// The first `keep` segments of the player's chain, and then `more`, close the zipper.
pub data Route { keep: Size, more: List<Segment> }

pub type Hint =
  // The chain can be closed from where it is.
  | go_on(more: List<Segment>)
  // `is_dead_end` is false if the search only ran out, so the whole chain might still close.
  | go_back(keep: Size, is_dead_end: Bool)
  // The chain can never close, and the search ran out before it found one that can.
  | dead_end
  | impossible
  | undecided

spec fn leads_home(puzzle: Puzzle, chain: [Segment], route: Route) -> Bool {
  route.keep <= chain.size
    and is_solution(chain[..route.keep] + route.more)
    and is_made_of(puzzle.pieces, route.more)
}

// Whether the chain can never close, or a search of 3,000 tails can't tell.
spec fn is_beyond_help(puzzle: Puzzle, chain: [Segment]) -> Bool {
  runs_out(puzzle.pieces, chain, 3000) or every more: List<Segment> {
    if is_made_of(puzzle.pieces, more) { not is_solution(chain + more) }
  }
}

// A hint for the half at this end. Its pieces are as they'd be added there, and in that order.
pub fn hint_at(puzzle: Puzzle, progress: Progress, halves: Halves, end: End) -> Hint {
  spec has_two_ends = end == :top or not halves.top.is_empty()
  spec missing = halves.missing_piece(puzzle.pieces)

  claim if has_two_ends and missing is some(piece) { result == :go_on([piece]) }
  claim if end == :bottom and not (has_two_ends and missing is not none) {
    result == hint(puzzle, progress, halves.bottom)
  }

  // At the top too, the pieces that a hint names do close the zipper, and a dead end is one.
  claim if end == :top and missing is none and result is :go_on(more) {
    is_solution(more.reversed() + halves.top) and is_made_of(puzzle.pieces, more)
  }

  claim if end == :top and result is :go_back(_, true) | :dead_end {
    every more: List<Segment> {
      if is_made_of(puzzle.pieces, more) { not is_solution(more + halves.top) }
    }
  }

  claim if end == :top and missing is none {
    seen = hint(puzzle, progress, mirrored(halves.top), end: :top)
    if seen is :go_on(_) { result is :go_on(_) } else { result == seen }
  }

  if end == :top or not halves.top.is_empty() {
    if halves.missing_piece(puzzle.pieces) is some(piece) { return :go_on([piece]) }
  }

  found = hint(puzzle, progress, halves.seen_from(end), end: end)
  prove every more: List<Segment> {
    if is_made_of(puzzle.pieces, more) and is_solution(more + halves.top) {
      is_made_of(puzzle.pieces, mirrored(more))
        and is_solution(mirrored(halves.top) + mirrored(more))
    }
  } by {
    a_mirror_is_as_good(puzzle, more)
    zipper.growing_down_mirrors_growing_up(halves.top, more)
  }

  :go_on(more) = found else return found
  named = more.map(piece => end.facing(piece))
  proof a_mirror_is_as_good(puzzle, more)
  proof zipper.growing_down_mirrors_growing_up(halves.top, more)
  prove end == :bottom or named.reversed() == mirrored(more)
  :go_on(named)
}

// `chain` is a half as it's seen from `end`.
pub fn hint(puzzle: Puzzle, progress: Progress, chain: [Segment], end: End = :bottom) -> Hint {
  claim if result is :go_on(more) {
    is_solution(chain + more) and is_made_of(puzzle.pieces, more)
  }

  claim if result is :go_back(keep, _) {
    keep < chain.size
      and any route: Route { route.keep == keep and leads_home(puzzle, chain, route) }
  }

  claim if result is :go_back(_, true) | :dead_end {
    every more: List<Segment> {
      if is_made_of(puzzle.pieces, more) { not is_solution(chain + more) }
    }
  }

  // A hint doesn't give up early, or take back a segment that it could have found a way on from.
  claim if result is :go_back(_, false) { runs_out(puzzle.pieces, chain, 3000) }
  claim if result is :go_back(keep, _) {
    every count in keep + 1..=chain.size { is_beyond_help(puzzle, chain[..count]) }
  }

  claim if result is :undecided { runs_out(puzzle.pieces, chain, 3000) }
  claim if result is :undecided | :dead_end {
    puzzle.verdict is :undecided
      and every count in 0..=chain.size { is_beyond_help(puzzle, chain[..count]) }
  }

  // A player is never left to hope that a jammed chain will close.
  claim if has_mismatch(chain) { result is not :undecided | :go_on(_) | :go_back(_, false) }

  claim (result is :impossible) == (puzzle.verdict is :impossible)

  // There's always a hint if anyone has closed the set, whether that's the page or the player.
  claim if puzzle.garment is not none or progress.best(puzzle) is not none {
    result is :go_on(_) | :go_back(_, _)
  }

  if puzzle.verdict is :impossible { return :impossible }
  known = known_from(end, puzzle, progress).map(solution => rejoin(chain, solution))
  if known is some(route) and route.keep == chain.size { return :go_on(route.more) }
  verdict = search(puzzle.pieces, chain, hint_budget)
  if verdict is :closable(more) { return :go_on(more) }
  is_dead_end = verdict is :impossible
  fewest = known.map(route => route.keep + 1) else 0
  match way_back(puzzle, chain, fewest) else known {
    some(route) => :go_back(route.keep, is_dead_end)
    none => if is_dead_end { :dead_end } else { :undecided }
  }
}

// From the top, a hint follows the known solution's ending, so that it heads for the same chain as
// one at the bottom does.
fn known_from(end: End, puzzle: Puzzle, progress: Progress) -> List<Segment>? {
  claim (result is none) == (progress.shortest_known(puzzle) is none)
  claim if result is some(chain) { is_solution(chain) and is_made_of(puzzle.pieces, chain) }

  solution = try progress.shortest_known(puzzle)
  proof a_mirror_is_as_good(puzzle, solution)
  end.view(solution)
}

proof fn a_mirror_is_as_good(puzzle: Puzzle, chain: [Segment]) {
  claim is_solution(mirrored(chain)) == is_solution(chain)
  claim if is_made_of(puzzle.pieces, chain) { is_made_of(puzzle.pieces, mirrored(chain)) }

  zipper.mirroring_swaps_and_reverses_the_tapes(chain)
  prove every piece in puzzle.pieces { puzzle.pieces.has(piece.turned()) }
}

// The route that goes back to where the chain left a known solution.
fn rejoin(chain: [Segment], solution: [Segment]) -> Route {
  claim result.keep <= chain.size and chain[..result.keep] + result.more == solution

  shared = min(chain.size, solution.size)
  for at in 0..shared {
    if chain[at] != solution[at] { return Route { keep: at, more: solution[at..] } }
  }

  Route { keep: shared, more: solution[shared..] }
}

// Takes back one segment at a time, keeping at least `fewest`. Halving would be quicker, but a
// search may run out from the middle of a chain, and still find a way on from nearer its end.
fn way_back(puzzle: Puzzle, chain: [Segment], fewest: Size) -> Route? {
  claim if result is some(route) {
    fewest <= route.keep < chain.size and leads_home(puzzle, chain, route)
  }

  claim every count in fewest..chain.size {
    is_beyond_help(puzzle, chain[..count]) or (result is some(route) and count <= route.keep)
  }

  for keep in reverse fewest..chain.size {
    if search(puzzle.pieces, chain[..keep], hint_budget) is :closable(more) {
      return Route { keep, more }
    }
  }

  none
}
