import ./helpers { chain_of }

fn saved_best(garment: Garment, best: Str) -> Size? {
  var progress = Progress {}
  progress.attempts[garment.set] = Attempt { best }
  progress.best(garment.puzzle())
}

// Only the first three close. The others are open, jammed, empty or not chains of the puzzle.
test saved_best {
  :purse, "AB"       => 2
  :jeans, "AbBa"     => 4
  :jeans, "AbAaAaBa" => 8
  :jeans, "AbB"      => none
  :jeans, "AbBaA"    => none
  :jeans, "aBbA"     => none
  :jeans, ""         => none
  :jeans, "AbBaC"    => none
  :jeans, "AbBaé"    => none
}

test "a best is only replaced by a shorter chain that closes" {
  puzzle = Garment.jeans.puzzle()
  var progress = Progress {}, bests = List<Size?>()
  for chain in ["AbB", "AbAaAaBa", "AbB", "", "AbBa", "AbAaAaBa", "Ab"] {
    progress.record(puzzle, chain_of(Garment.jeans.set, chain))
    bests.push(progress.best(puzzle))
  }

  expect bests == [none, 8, 8, 8, 4, 4, 4]
}

test "the first open puzzle is the first that has no best, until none is left" {
  var progress = Progress {}
  for garment in Garment.all {
    expect progress.first_open() == garment
    progress.record(garment.puzzle(), chain_of(garment.set, garment.solution))
  }

  expect progress.first_open() is none
}
