// Looks for the shortest way to close a chain. The tails may go on growing for ever, so a search
// has a budget, and may end without an answer.
import ./reach {
  can_grow_long, has_tail, has_too_many_tails, is_explored, is_mapped, is_within, needs_more_than,
  runs_out,
}
import ./segment { Segment }
import ./tail { Tail, compare, finishes, is_made_of, stays_in }
import ./zipper { Zipper, has_mismatch, is_solution }

pub type Verdict =
  // These pieces, added to the chain, close it.
  | closable(more: List<Segment>)
  // Every tail that can be reached was tried, and none leads anywhere.
  | impossible
  // The search ran out, so the chain may or may not close.
  | undecided

// Tries at most `budget` tails, beginning with those that take the fewest pieces to reach.
pub fn search(pieces: [Segment], chain: [Segment], budget: Size) -> Verdict {
  claim if result is :closable(more) { is_solution(chain + more) and is_made_of(pieces, more) }
  claim if result is :impossible {
    every more: List<Segment> {
      if is_made_of(pieces, more) { not is_solution(chain + more) }
    }
  }

  claim if has_mismatch(chain) { result is :impossible }

  // The chain that's found is a shortest one, and the search never gives up early.
  claim if result is :closable(more) { needs_more_than(pieces, chain, more.size - 1) }
  claim if result is :undecided { runs_out(pieces, chain, budget) }

  zipper = Zipper(chain)
  match compare(zipper.left, zipper.right) {
    :jammed => :impossible
    :level => if chain.is_empty() { explore(pieces, chain, Tail {}, budget) } else { :closable([]) }
    :uneven(start) => explore(pieces, chain, start, budget)
    :too_long => {
      proof reach.a_long_tail_is_out_of_reach(pieces, chain)
      :undecided
    }
  }
}

// A tail that the search has reached, by adding the piece at `piece` to the visit at `parent`.
// `depth` is the number of pieces that lead to it.
data Visit { tail: Tail, depth: Size = 0, parent: Size = 0, piece: Size = 0 }

// Whether the visits begin at `start`, and each of the others follows from an earlier one.
spec fn grow_from(start: Tail, visits: [Visit], pieces: [Segment]) -> Bool {
  visits.size > 0
    and visits[0].tail == start
    and visits[0].depth == 0
    and every at in 1..visits.size {
      visit = visits[at]
      visit.parent < at
        and visit.depth == visits[visit.parent].depth + 1
        and visit.piece < pieces.size
        and visits[visit.parent].tail.after(pieces[visit.piece]) == :uneven(visit.tail)
    }
}

// Whether `seen` has just the visits' tails, each with its depth.
spec fn are_all_queued(seen: Map<Tail, Size>, visits: [Visit]) -> Bool {
  seen.size == visits.size
    and (every later in 0..visits.size {
      every earlier in 0..later { visits[earlier].tail != visits[later].tail }
    })
    and (every visit in visits { seen.get(visit.tail) == some(visit.depth) })
    and every known, _ in seen { visits.any(visit => visit.tail == known) }
}

// Whether the visits are in order of depth, and none is deeper than `deepest`.
spec fn are_in_order(visits: [Visit], deepest: Int) -> Bool {
  every later in 0..visits.size {
    visits[later].depth <= min(later, deepest)
      and every earlier in 0..later { visits[earlier].depth <= visits[later].depth }
  }
}

// Whether every piece has been tried on each of these visits.
spec fn are_all_mapped(seen: Map<Tail, Size>, visits: [Visit], pieces: [Segment]) -> Bool {
  every visit in visits {
    every piece in pieces { is_mapped(seen, visit.depth + 1, visit.tail, piece) }
  }
}

// Whether each tail is one that the chain really can have, after as many pieces as `seen` says.
spec fn are_all_real(seen: Map<Tail, Size>, pieces: [Segment], chain: [Segment]) -> Bool {
  every known, depth in seen { is_within(pieces, chain, depth, known) }
}

spec fn lead_only_to(seen: Map<Tail, Size>, visits: [Visit], pieces: [Segment]) -> Bool {
  every visit in visits {
    every piece in pieces { stays_in(seen, visit.tail, piece) }
  }
}

// A breadth-first search, in which `visits` is the queue and those before `at` have been tried.
// Only the claims need `chain`, whose tail is `start`.
fn explore(pieces: [Segment], chain: [Segment], start: Tail, budget: Size) -> Verdict {
  proved require has_tail(chain, start) and not is_solution(chain)
  claim if result is :closable(more) { needs_more_than(pieces, chain, more.size - 1) }
  claim if result is :undecided { runs_out(pieces, chain, budget) }
  claim if result is :closable(more) {
    finishes(start, more) and more.size > 0 and is_made_of(pieces, more)
  }

  claim if result is :impossible {
    every more: List<Segment> {
      if more.size > 0 and is_made_of(pieces, more) { not finishes(start, more) }
    }
  }

  var visits: List<Visit> = [Visit { tail: start }]
  var seen = Map<Tail, Size>(), has_skipped = false, at = 0
  seen[start] = 0
  prove is_made_of(pieces, []) and has_tail(chain + [], start)
  while at < visits.size {
    invariant 0 <= at <= visits.size and grow_from(start, visits, pieces)
    invariant are_all_queued(seen, visits)
    invariant are_all_real(seen, pieces, chain)
    invariant at == visits.size or are_in_order(visits, visits[at].depth + 1)
    invariant are_all_mapped(seen, visits[..at], pieces)
    invariant has_skipped or lead_only_to(seen, visits[..at], pieces)
    invariant not has_skipped or can_grow_long(pieces, chain)

    depth = visits[at].depth

    // Every shallower tail has been tried, so no chain of `depth` pieces or fewer closes.
    prove is_explored(seen, pieces, depth)
    proof reach.nothing_closes_sooner(seen, pieces, depth, chain, start)
    if at == budget {
      // The tails that were tried, and this one, are more than the budget.
      spec tails = visits[..at + 1].map(visit => visit.tail)
      prove every later in 0..tails.size {
        every earlier in 0..later { tails[earlier] != tails[later] }
      }

      prove every tail in tails { is_within(pieces, chain, depth, tail) }
      prove has_too_many_tails(pieces, chain, budget)
      return :undecided
    }

    for index, piece in pieces {
      invariant at < visits.size and visits[at].depth == depth and grow_from(start, visits, pieces)
      invariant are_all_queued(seen, visits)
      invariant are_all_real(seen, pieces, chain)
      invariant are_in_order(visits, depth + 1)
      invariant are_all_mapped(seen, visits[..at], pieces)
      invariant every tried in pieces[..index] {
        is_mapped(seen, depth + 1, visits[at].tail, tried)
      }

      invariant has_skipped or lead_only_to(seen, visits[..at], pieces)
      invariant has_skipped
        or every tried in pieces[..index] { stays_in(seen, visits[at].tail, tried) }
      invariant not has_skipped or can_grow_long(pieces, chain)

      proof reach.one_piece_further(pieces, chain, depth, visits[at].tail, piece)
      match visits[at].tail.after(piece) {
        :level => return :closable(trace_back(visits, pieces, at, piece))
        :too_long => has_skipped = true
        :uneven(next) if not seen.has(next) => {
          seen[next] = depth + 1
          visits.push(Visit { tail: next, depth: depth + 1, parent: at, piece: index })
        }
        else => {}
      }
    }

    at += 1
  }

  // The queue is empty, so a chain could only close by way of a tail that was passed over.
  prove every count: Size { needs_more_than(pieces, chain, count) } by {
    prove is_explored(seen, pieces, count)
    reach.nothing_closes_sooner(seen, pieces, count, chain, start)
  }

  if has_skipped { return :undecided }

  // Every tail that was seen has been tried, so together they're a trap.
  prove every more: List<Segment> {
    if more.size > 0 and is_made_of(pieces, more) { not finishes(start, more) }
  } by {
    tail.nothing_leaves_a_trap(seen, pieces, start, more)
  }

  :impossible
}

// Gives the pieces that lead from the first visit to the one at `end`, and then `last`.
fn trace_back(visits: [Visit], pieces: [Segment], end: Size, last: Segment) -> List<Segment> {
  proved require end < visits.size and grow_from(visits[0].tail, visits, pieces)
  proved require pieces.has(last) and visits[end].tail.after(last) == :level
  claim finishes(visits[0].tail, result) and result.size > 0 and is_made_of(pieces, result)
  claim result.size == visits[end].depth + 1

  var route: List<Segment> = [last], at = end
  while at > 0 {
    invariant at <= end and finishes(visits[at].tail, route)
    invariant route.size + visits[at].depth == visits[end].depth + 1

    route.insert(0, pieces[visits[at].piece])
    at = visits[at].parent
    proof tail.one_piece_at_a_time(visits[at].tail, route)
  }

  route
}
