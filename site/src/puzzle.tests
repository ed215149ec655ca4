import ./helpers { set_of }

test "each supplied solution is as short as the search's" {
  garment = each(Garment.all)
  :closable(found) = search.search(garment.puzzle().pieces, [], 5000) else panic("none was found")
  expect found.size == garment.solution.size
}

test "the puzzles get longer, and each needs all of its segments" {
  expect Garment.all.map(garment => garment.solution.size)
    == [2, 3, 4, 6, 8, 9, 11, 13, 16, 20, 40, 54]
  puzzle = each(Garment.all).puzzle()
  chain = puzzle.solution() else panic("it has no solution")
  expect puzzle.segments.all(segment => chain.any(piece => piece.label == segment.label))
}

test "a homemade set has a solution only if the search finds one" {
  expect Puzzle.homemade(set_of("r-rdr")).solution() is none
  expect Puzzle.homemade(set_of("r-rd")).solution()?.size == 2
  expect Puzzle.homemade(set_of("rd-rdrd")).verdict == :undecided
}

// The claims say nothing about a call that panics, as this one would on a mistake in the table.
test "every supplied puzzle opens, under its own name and with a set of its own" {
  garment = each(Garment.all)
  puzzle = garment.puzzle()
  expect puzzle.title() == garment.title and notation.write_set(puzzle.segments) == garment.set
  expect Garment.all.count(other => other.set == garment.set) == 1
}
