import ./testing/chains { chain_of, set_of }

test "each supplied solution is as short as the search's" {
  garment = each(Garment.all)
  :closable(found) = search.search(garment.puzzle().pieces, [], 5000) else panic("none was found")
  expect found.size == garment.solution.size
}

test "the puzzles get longer, and each needs all of its segments" {
  expect Garment.all.map(garment => garment.solution.size)
    == [2, 3, 4, 6, 8, 9, 11, 13, 16, 20, 40, 54]
  puzzle = each(Garment.all).puzzle()
  chain = puzzle.solution() else panic("it has no solution")
  expect puzzle.segments.all(segment => chain.any(piece => piece.label == segment.label))
}

test "a homemade set has a solution only if the search finds one" {
  expect Puzzle.homemade(set_of("r-rdr")).solution() is none
  expect Puzzle.homemade(set_of("r-rd")).solution()?.size == 2
  expect Puzzle.homemade(set_of("rd-rdrd")).verdict == :undecided
}

// The claims say nothing about a call that panics, as this one would on a mistake in the table.
test "every supplied puzzle opens, under its own name and with a set of its own" {
  garment = each(Garment.all)
  puzzle = garment.puzzle()
  expect puzzle.title() == garment.title and notation.write_set(puzzle.segments) == garment.set
  expect Garment.all.count(other => other.set == garment.set) == 1
}

// A separate program counted the tails that come before each solution: 19,980 and 20,156.
test "a homemade set is searched for 20,000 tails, and no further" {
  set_time_limit(120s)
  expect Puzzle.homemade(set_of("drd-srrs.rsr-d.ssdd-dsr.r-rdr")).solution()?.size == 34

  too_far = "d-rssr.r-ddss.s-drr.rssd-d"
  expect closes(chain_of(too_far, "dCCBAccACCaCCaAccAccaCCabccD"))
  expect Puzzle.homemade(set_of(too_far)).verdict == :undecided
}

// The search passes over longer tails, so this is what makes its answers above the very shortest.
test "no chain that's shorter than a supplied solution can close after a tail of over 64 teeth" {
  garment = each(Garment.all)
  gains = garment.puzzle().segments.map(segment => (segment.left.size - segment.right.size).abs())
  expect (gains.max() else 0) * (garment.solution.size / 2) <= 64
}
