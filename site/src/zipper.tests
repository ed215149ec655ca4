import ./testing/chains { chain_of }

const purse = "srd-s.r-rdr"

test "a zipper with no teeth isn't closed" {
  expect Zipper([]).state() == :empty
  expect not closes([])
}

test "the tail is what the side that's behind needs" {
  expect Zipper(chain_of(purse, "A")).state() == :open(:right, [:round, :diamond])
  expect Zipper(chain_of(purse, "B")).state() == :open(:left, [:diamond, :round])
}

test "a turned segment swaps its tapes and reverses them" {
  zipper = Zipper(chain_of(purse, "a"))
  expect zipper.left == [:square] and zipper.right == [:diamond, :round, :square]
}

test "the slider stops at the first mismatch, though the teeth above it agree" {
  zipper = Zipper(chain_of("rds-r.r-sss.s-rs", "AB"))
  expect zipper.slider == 1 and zipper.state() == :jammed(:diamond, :square)
  expect zipper.left[2] == zipper.right[2]
}

test "tapes that end together have to match too" {
  expect closes(chain_of(purse, "AB"))
  expect not closes(chain_of(purse, "BA"))
}

// The advice for the puzzle "Boot" promises this.
test "a chain whose tail reads the same both ways is closed by retracing it, turned" {
  half = chain_of("d-ssr.d-drs.sds-s", "CbA")
  :open(_, tail) = Zipper(half).state() else panic("it isn't open")
  expect tail == tail.reversed()
  expect closes(half + half.reversed().map(piece => piece.turned()))
}
