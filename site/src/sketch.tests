import ./notation
import ./puzzle { Puzzle }

test "a stitch changes one tape, and never leaves it bare or too long" {
  var sketch = Sketch { left: [:square], right: [:round, :diamond, :round] }
  sketch.apply(:left, :shorten)
  sketch.apply(:left, :reshape(0))
  sketch.apply(:right, :reshape(1))
  for _ in 0..3 { sketch.apply(:right, :lengthen) }
  expect notation.write_sketches([sketch]) == "r-rsrr"
}

test "an invented set has a solution of at least eight segments" {
  segments = to_segments(invent(each(0..10))) else panic("it isn't a set")
  expect (Puzzle.homemade(segments).solution()?.size else 0) >= 8
}
