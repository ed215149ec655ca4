import ./notation
import ./puzzle { Puzzle }
import ./testing/chains { set_of }

test "a stitch changes one tape, and never leaves it bare or too long" {
  var sketch = Sketch { left: [:square], right: [:round, :diamond, :round] }
  sketch.apply(:left, :shorten)
  sketch.apply(:left, :reshape(0))
  sketch.apply(:right, :reshape(1))
  for _ in 0..3 { sketch.apply(:right, :lengthen) }
  expect notation.write_sketches([sketch]) == "r-rsrr"
}

test "an invented set has a solution of at least eight segments, which uses them all" {
  segments = to_segments(invent(each(0..10))) else panic("it isn't a set")
  chain = Puzzle.homemade(segments).solution() else panic("it has no solution")
  expect chain.size >= 8
  expect Set.of(chain.map(piece => piece.label)).size == 3
}

test "a set with a spare segment, or a short solution, isn't a good puzzle" {
  expect is_good_puzzle(set_of("dd-r.rdr-r.d-dsd"))
  expect not is_good_puzzle(set_of("d-rdr.rdrr-rr.s-dd"))
  expect Puzzle.homemade(set_of("d-rdr.rdrr-rr.s-dd")).solution()?.size == 16
  expect not is_good_puzzle(set_of("d-ssr.d-drs.sds-s"))
}
