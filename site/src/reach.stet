// How far a search has to look before it may give up. These definitions speak only of teeth, and
// take their numbers from README.md, so that cutting a limit in the code doesn't cut it here.
import ./segment { Segment }
import ./tail { Tail, finishes, is_made_of, one_piece_at_a_time }
import ./zipper { has_mismatch, is_solution, left_teeth, right_teeth }

// How many teeth the left tape is ahead by, which is negative if it's behind.
pub spec fn lead(chain: [Segment]) -> Int { left_teeth(chain).size - right_teeth(chain).size }

// Whether the tail never has more than 64 teeth as `more` is added, starting from a lead of `from`.
pub spec fn stays_short(from: Int, more: [Segment]) -> Bool {
  every count in 0..=more.size { -64 <= from + lead(more[..count]) <= 64 }
}

// Whether it takes more than `count` pieces to close the chain, unless the tail passes 64 teeth.
pub spec fn needs_more_than(pieces: [Segment], chain: [Segment], count: Int) -> Bool {
  every more: List<Segment> {
    if is_made_of(pieces, more) and is_solution(chain + more) and stays_short(lead(chain), more) {
      more.size > count
    }
  }
}

pub spec fn has_tail(chain: [Segment], tail: Tail) -> Bool {
  left_teeth(chain) + tail.right == right_teeth(chain) + tail.left
}

// Whether adding at most `count` pieces can leave this tail.
pub spec fn is_within(pieces: [Segment], chain: [Segment], count: Int, tail: Tail) -> Bool {
  any more: List<Segment> {
    more.size <= count and is_made_of(pieces, more) and has_tail(chain + more, tail)
  }
}

// Whether there are more than `budget` different tails that take fewer pieces to reach than any way
// to close the chain does.
pub spec fn has_too_many_tails(pieces: [Segment], chain: [Segment], budget: Int) -> Bool {
  any count: Size {
    needs_more_than(pieces, chain, count) and any tails: List<Tail> {
      tails.size > budget
        and (every later in 0..tails.size {
          every earlier in 0..later { tails[earlier] != tails[later] }
        })
        and every tail in tails { is_within(pieces, chain, count, tail) }
    }
  }
}

// Whether the tail can pass 64 teeth without a jam.
pub spec fn can_grow_long(pieces: [Segment], chain: [Segment]) -> Bool {
  any more: List<Segment> {
    is_made_of(pieces, more) and not has_mismatch(chain + more) and lead(chain + more).abs() > 64
  }
}

// The only two excuses for leaving a chain undecided.
pub spec fn runs_out(pieces: [Segment], chain: [Segment], budget: Int) -> Bool {
  has_too_many_tails(pieces, chain, budget)
    or (can_grow_long(pieces, chain)
      and every count: Size { needs_more_than(pieces, chain, count) })
}

// Whether adding the piece jams, passes the limit, or leaves a tail that's at most `depth` deep.
pub spec fn is_mapped(depths: Map<Tail, Size>, depth: Int, tail: Tail, piece: Segment) -> Bool {
  match tail.after(piece) {
    :jammed | :too_long => true
    :uneven(next) => depths.get(next) is some(found) and found <= depth
    :level => false
  }
}

// Whether every piece has been tried on every tail that's less than `frontier` deep.
pub spec fn is_explored(depths: Map<Tail, Size>, pieces: [Segment], frontier: Int) -> Bool {
  every tail, depth in depths {
    if depth < frontier {
      every piece in pieces { is_mapped(depths, depth + 1, tail, piece) }
    }
  }
}

// Each piece goes at most one level deeper, so a chain can't close until it's past the frontier.
proof fn no_short_cut(
  depths: Map<Tail, Size>,
  pieces: [Segment],
  frontier: Int,
  tail: Tail,
  more: [Segment],
) {
  require is_explored(depths, pieces, frontier) and depths.has(tail)
  claim if more.size > 0
      and is_made_of(pieces, more)
      and finishes(tail, more)
      and stays_short(tail.left.size - tail.right.size, more) {
    depths[tail] + more.size > frontier
  }

  if more.size > 0
      and is_made_of(pieces, more)
      and stays_short(tail.left.size - tail.right.size, more) {
    one_piece_at_a_time(tail, more)
    prove lead(more[..1]) == more[0].left.size - more[0].right.size
    prove tail.after(more[0]) is not :too_long
    if depths[tail] < frontier and tail.after(more[0]) is :uneven(next) {
      prove stays_short(next.left.size - next.right.size, more[1..])
      no_short_cut(depths, pieces, frontier, next, more[1..])
    }
  }
}

pub proof fn nothing_closes_sooner(
  depths: Map<Tail, Size>,
  pieces: [Segment],
  frontier: Int,
  chain: [Segment],
  start: Tail,
) {
  require is_explored(depths, pieces, frontier) and depths.get(start) == some(0)
  require has_tail(chain, start) and not is_solution(chain)
  claim needs_more_than(pieces, chain, frontier)

  prove every more: List<Segment> {
    if is_made_of(pieces, more) and is_solution(chain + more) and stays_short(lead(chain), more) {
      more.size > frontier
    }
  } by {
    no_short_cut(depths, pieces, frontier, start, more)
  }
}

// What the search works out from a tail alone is true of each chain that has that tail.
proof fn a_tail_stands_for_its_chain(chain: [Segment], tail: Tail, piece: Segment) {
  require has_tail(chain, tail)
  claim if tail.after(piece) is :uneven(next) { has_tail(chain + [piece], next) }
  claim if tail.after(piece) is :too_long {
    not has_mismatch(chain + [piece]) and lead(chain + [piece]).abs() > 64
  }
}

pub proof fn one_piece_further(
  pieces: [Segment],
  chain: [Segment],
  depth: Int,
  tail: Tail,
  piece: Segment,
) {
  require is_within(pieces, chain, depth, tail) and pieces.has(piece) and depth < 1 << 40
  claim if tail.after(piece) is :uneven(next) { is_within(pieces, chain, depth + 1, next) }
  claim if tail.after(piece) is :too_long { can_grow_long(pieces, chain) }

  prove every more: List<Segment> {
    if more.size <= depth and is_made_of(pieces, more) and has_tail(chain + more, tail) {
      match tail.after(piece) {
        :uneven(next) => is_within(pieces, chain, depth + 1, next)
        :too_long => can_grow_long(pieces, chain)
        else => true
      }
    }
  } by {
    a_tail_stands_for_its_chain(chain + more, tail, piece)
    prove is_made_of(pieces, more + [piece])
      and chain + (more + [piece]) == (chain + more) + [piece]
  }
}

pub proof fn a_long_tail_is_out_of_reach(pieces: [Segment], chain: [Segment]) {
  require not has_mismatch(chain) and lead(chain).abs() > 64
  claim can_grow_long(pieces, chain) and every count: Size { needs_more_than(pieces, chain, count) }

  prove is_made_of(pieces, []) and chain + [] == chain
  prove every more: List<Segment> { lead(more[..0]) == 0 and not stays_short(lead(chain), more) }
}

// A segment changes the lead by at most three, so the limit of 64 hides no solution of 43 segments
// or fewer.
pub proof fn a_short_solution_stays_short(chain: [Segment]) {
  claim if is_solution(chain) and chain.size <= 43 { stays_short(0, chain) }

  prove every count in 0..=chain.size {
    lead(chain) == lead(chain[..count]) + lead(chain[count..])
      and lead(chain[..count]).abs() <= 3 * count
      and lead(chain[count..]).abs() <= 3 * (chain.size - count)
  } by {
    // The lead has to be built up by what's below, and made up for by what's above.
    lead_is_limited(chain[..count])
    lead_is_limited(chain[count..])
  }
}

proof fn lead_is_limited(chain: [Segment]) {
  claim lead(chain).abs() <= 3 * chain.size

  if chain.size > 0 { lead_is_limited(chain[1..]) }
}
