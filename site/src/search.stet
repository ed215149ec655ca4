// Looks for the shortest way to close a chain. The tails may go on growing for ever, so a search
// has a budget, and may end without an answer.
import ./segment { Segment }
import ./tail { Tail, compare, finishes, is_made_of, stays_in }
import ./zipper { Zipper, is_solution }

pub type Verdict =
  // These pieces, added to the chain, close it.
  | closable(more: List<Segment>)
  // Every tail that can be reached was tried, and none leads anywhere.
  | impossible
  // The search ran out, so the chain may or may not close.
  | undecided

// Tries at most `budget` tails, beginning with those that take the fewest pieces to reach.
pub fn search(pieces: [Segment], chain: [Segment], budget: Size) -> Verdict {
  claim if result is :closable(more) { is_solution(chain + more) and is_made_of(pieces, more) }
  claim if result is :impossible {
    every more: List<Segment> {
      if is_made_of(pieces, more) { not is_solution(chain + more) }
    }
  }

  zipper = Zipper(chain)
  match compare(zipper.left, zipper.right) {
    :jammed => :impossible
    :level => if chain.is_empty() { explore(pieces, Tail {}, budget) } else { :closable([]) }
    :uneven(start) => explore(pieces, start, budget)
    :too_long => :undecided
  }
}

// A tail that the search has reached, by adding the piece at `piece` to the visit at `parent`.
data Visit { tail: Tail, parent: Size = 0, piece: Size = 0 }

// Whether the visits begin at `start`, and each of the others follows from an earlier one.
spec fn grow_from(start: Tail, visits: [Visit], pieces: [Segment]) -> Bool {
  visits.size > 0 and visits[0].tail == start and every at in 1..visits.size {
    visit = visits[at]
    visit.parent < at
      and visit.piece < pieces.size
      and visits[visit.parent].tail.after(pieces[visit.piece]) == :uneven(visit.tail)
  }
}

spec fn are_all_queued(seen: Set<Tail>, visits: [Visit]) -> Bool {
  every known in seen { visits.any(visit => visit.tail == known) }
}

spec fn lead_only_to(seen: Set<Tail>, visits: [Visit], pieces: [Segment]) -> Bool {
  every visit in visits {
    every piece in pieces { stays_in(seen, visit.tail, piece) }
  }
}

// A breadth-first search, in which `visits` is the queue and those before `at` have been tried.
fn explore(pieces: [Segment], start: Tail, budget: Size) -> Verdict {
  claim if result is :closable(more) {
    finishes(start, more) and more.size > 0 and is_made_of(pieces, more)
  }

  claim if result is :impossible {
    every more: List<Segment> {
      if more.size > 0 and is_made_of(pieces, more) { not finishes(start, more) }
    }
  }

  var visits: List<Visit> = [Visit { tail: start }]
  var seen = Set.of([start]), has_skipped = false, at = 0
  while at < visits.size {
    invariant 0 <= at <= visits.size and grow_from(start, visits, pieces)
    invariant seen.has(start) and are_all_queued(seen, visits)
    invariant has_skipped or lead_only_to(seen, visits[..at], pieces)

    if at == budget { return :undecided }
    for index, piece in pieces {
      invariant seen.has(start) and are_all_queued(seen, visits)
      invariant has_skipped or lead_only_to(seen, visits[..at], pieces)
      invariant has_skipped
        or every tried in pieces[..index] { stays_in(seen, visits[at].tail, tried) }

      match visits[at].tail.after(piece) {
        :level => return :closable(trace_back(visits, pieces, at, piece))
        :too_long => has_skipped = true
        :uneven(next) if not seen.has(next) => {
          seen.add(next)
          visits.push(Visit { tail: next, parent: at, piece: index })
        }
        else => {}
      }
    }

    at += 1
  }

  if has_skipped { return :undecided }

  // Every tail that was seen has been tried, so together they're a trap.
  prove every more: List<Segment> {
    if more.size > 0 and is_made_of(pieces, more) { not finishes(start, more) }
  } by {
    tail.nothing_leaves_a_trap(seen, pieces, start, more)
  }

  :impossible
}

// Gives the pieces that lead from the first visit to the one at `end`, and then `last`.
fn trace_back(visits: [Visit], pieces: [Segment], end: Size, last: Segment) -> List<Segment> {
  proved require end < visits.size and grow_from(visits[0].tail, visits, pieces)
  proved require pieces.has(last) and visits[end].tail.after(last) == :level
  claim finishes(visits[0].tail, result) and result.size > 0 and is_made_of(pieces, result)

  var route: List<Segment> = [last], at = end
  while at > 0 {
    invariant at <= end and finishes(visits[at].tail, route)

    route.insert(0, pieces[visits[at].piece])
    at = visits[at].parent
    proof tail.one_piece_at_a_time(visits[at].tail, route)
  }

  route
}
