// Finds a way to close the zipper that keeps as much as it can of the player's own chain.
import ./progress { Progress }
import ./puzzle { Puzzle }
import ./reach { runs_out }
import ./search { search }
import ./segment { Segment }
import ./tail { is_made_of }
import ./zipper { has_mismatch, is_solution }

const hint_budget = 3000

// The first `keep` segments of the player's chain, and then `more`, close the zipper.
pub data Route { keep: Size, more: List<Segment> }

pub type Hint =
  // The chain can be closed from where it is.
  | go_on(more: List<Segment>)
  // `is_dead_end` is false if the search only ran out, so the whole chain might still close.
  | go_back(keep: Size, is_dead_end: Bool)
  // The chain can never close, and the search ran out before it found one that can.
  | dead_end
  | impossible
  | undecided

spec fn leads_home(puzzle: Puzzle, chain: [Segment], route: Route) -> Bool {
  route.keep <= chain.size
    and is_solution(chain[..route.keep] + route.more)
    and is_made_of(puzzle.pieces, route.more)
}

// Whether the chain can never close, or a search of 3,000 tails can't tell.
spec fn is_beyond_help(puzzle: Puzzle, chain: [Segment]) -> Bool {
  runs_out(puzzle.pieces, chain, 3000) or every more: List<Segment> {
    if is_made_of(puzzle.pieces, more) { not is_solution(chain + more) }
  }
}

pub fn hint(puzzle: Puzzle, progress: Progress, chain: [Segment]) -> Hint {
  claim if result is :go_on(more) {
    is_solution(chain + more) and is_made_of(puzzle.pieces, more)
  }

  claim if result is :go_back(keep, _) {
    keep < chain.size
      and any route: Route { route.keep == keep and leads_home(puzzle, chain, route) }
  }

  claim if result is :go_back(_, true) | :dead_end {
    every more: List<Segment> {
      if is_made_of(puzzle.pieces, more) { not is_solution(chain + more) }
    }
  }

  // A hint doesn't give up early, or take back a segment that it could have found a way on from.
  claim if result is :go_back(_, false) { runs_out(puzzle.pieces, chain, 3000) }
  claim if result is :go_back(keep, _) {
    every count in keep + 1..=chain.size { is_beyond_help(puzzle, chain[..count]) }
  }

  claim if result is :undecided { runs_out(puzzle.pieces, chain, 3000) }
  claim if result is :undecided | :dead_end {
    puzzle.verdict is :undecided
      and every count in 0..=chain.size { is_beyond_help(puzzle, chain[..count]) }
  }

  // A player is never left to hope that a jammed chain will close.
  claim if has_mismatch(chain) { result is not :undecided | :go_on(_) | :go_back(_, false) }

  claim (result is :impossible) == (puzzle.verdict is :impossible)

  // There's always a hint if anyone has closed the set, whether that's the page or the player.
  claim if puzzle.garment is not none or progress.best(puzzle) is not none {
    result is :go_on(_) | :go_back(_, _)
  }

  if puzzle.verdict is :impossible { return :impossible }
  known = progress.shortest_known(puzzle).map(solution => rejoin(chain, solution))
  if known is some(route) and route.keep == chain.size { return :go_on(route.more) }
  verdict = search(puzzle.pieces, chain, hint_budget)
  if verdict is :closable(more) { return :go_on(more) }
  is_dead_end = verdict is :impossible
  fewest = known.map(route => route.keep + 1) else 0
  match way_back(puzzle, chain, fewest) else known {
    some(route) => :go_back(route.keep, is_dead_end)
    none => if is_dead_end { :dead_end } else { :undecided }
  }
}

// The route that goes back to where the chain left a known solution.
fn rejoin(chain: [Segment], solution: [Segment]) -> Route {
  claim result.keep <= chain.size and chain[..result.keep] + result.more == solution

  shared = min(chain.size, solution.size)
  for at in 0..shared {
    if chain[at] != solution[at] { return Route { keep: at, more: solution[at..] } }
  }

  Route { keep: shared, more: solution[shared..] }
}

// Takes back one segment at a time, keeping at least `fewest`. Halving would be quicker, but a
// search may run out from the middle of a chain, and still find a way on from nearer its end.
fn way_back(puzzle: Puzzle, chain: [Segment], fewest: Size) -> Route? {
  claim if result is some(route) {
    fewest <= route.keep < chain.size and leads_home(puzzle, chain, route)
  }

  claim every count in fewest..chain.size {
    is_beyond_help(puzzle, chain[..count]) or (result is some(route) and count <= route.keep)
  }

  for keep in reverse fewest..chain.size {
    if search(puzzle.pieces, chain[..keep], hint_budget) is :closable(more) {
      return Route { keep, more }
    }
  }

  none
}
