import ./helpers { chain_of, set_of }
import ./puzzle { Garment }
import ./zipper { closes }

fn hint_for(garment: Garment, chain: Str) -> Hint {
  hint(garment.puzzle(), chain_of(garment.set, chain))
}

test "a hint goes on from a chain that isn't the known one" {
  expect hint_for(:purse, "b") == :go_on(chain_of(Garment.purse.set, "a"))
}

test "a hint takes back no more than it has to" {
  expect hint_for(:purse, "bAAA") == :go_back(1, true)
  expect hint_for(:purse, "a") == :go_back(0, true)
}

test "a homemade set with no known solution gets no false hope" {
  expect hint(Puzzle.homemade(set_of("r-dd")), []) == :impossible
  expect hint(Puzzle.homemade(set_of("rd-rdrd")), []) == :undecided
}

test "following hints closes every supplied puzzle, after any start" {
  set_time_limit(120s)
  puzzle = each(Garment.all).puzzle()
  first = each(puzzle.pieces)
  var chain: List<Segment> = [first, puzzle.pieces[0], first]
  for _ in 0..100 {
    match hint(puzzle, chain) {
      :go_on(more) => chain.push(more.first() else break)
      :go_back(keep, _) => chain.truncate(keep)
      else => panic("there was no hint")
    }
  }

  expect closes(chain)
}
