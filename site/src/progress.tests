import ./testing/chains { halves_of, write_halves }

fn saved_best(garment: Garment, best: Str) -> Size? {
  var progress = Progress {}
  progress.attempts[garment.set] = Attempt { best }
  progress.best(garment.puzzle())
}

// Only the first three close. The others are open, jammed, empty or not chains of the puzzle.
test saved_best {
  :purse, "AB"       => 2
  :jeans, "AbBa"     => 4
  :jeans, "AbAaAaBa" => 8
  :jeans, "AbB"      => none
  :jeans, "AbBaA"    => none
  :jeans, "aBbA"     => none
  :jeans, ""         => none
  :jeans, "AbBaC"    => none
  :jeans, "AbBaé"    => none
}

test "a best is only replaced by a shorter chain that closes" {
  puzzle = Garment.jeans.puzzle()
  var progress = Progress {}, bests = List<Size?>()
  for chain in ["AbB", "AbAaAaBa", "AbB", "", "AbBa", "AbAaAaBa", "Ab"] {
    progress.record(puzzle, halves_of(Garment.jeans.set, chain), :bottom)
    bests.push(progress.best(puzzle))
  }

  expect bests == [none, 8, 8, 8, 4, 4, 4]
}

test "the first open puzzle is the first that has no best, until none is left" {
  var progress = Progress {}
  for garment in Garment.all {
    expect progress.first_open() == garment
    progress.record(garment.puzzle(), halves_of(garment.set, garment.solution), :bottom)
  }

  expect progress.first_open() is none
}

test "both halves are saved, with the end where the step was made" {
  puzzle = Garment.hoodie.puzzle()
  var progress = Progress {}
  progress.record(puzzle, halves_of(Garment.hoodie.set, "BABa bab"), :top)
  loaded = json.decode<Progress>(json.encode(progress))
  expect write_halves(loaded.halves(puzzle)) == "BABa bab" and loaded.made_at(puzzle) == :top
  expect loaded.best(puzzle) is none
}

test "progress from before there were halves is a bottom half, and keeps its best" {
  puzzle = Garment.purse.puzzle()
  loaded = json.decode<Progress>(`{"attempts":{"srd-s.r-rdr":{"draft":"A","best":"AB"}}}`)
  expect write_halves(loaded.halves(puzzle)) == "A " and loaded.best(puzzle) == 2
}

test "a half that can't be read doesn't cost the other" {
  (bottom, top, kept) = each(("A", "Z", "A "), ("Z", "b", " b"))
  var progress = Progress {}
  progress.attempts[Garment.purse.set] = Attempt { bottom, top }
  expect write_halves(progress.halves(Garment.purse.puzzle())) == kept
}
