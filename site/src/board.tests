import ./testing/chains { chain_of, halves_of, set_of, write_halves }

const purse = "srd-s.r-rdr"
const turned_b = chain_of(purse, "b")[0]

fn edited(halves: Str, end: End, change: Change) -> Text {
  var board = Board(set_of(purse), halves_of(purse, halves))
  board.apply(end, change)
  write_halves(board.halves())
}

fn cutting(from: Size, to: Size) -> Change { :cut(Loop { from, to }) }

// The claims say nothing about a call that panics, so these try each change at both ends of each
// half.
test edited {
  "ABab", :bottom, :turn(0)         => "aBab "
  "ABab", :bottom, :turn(3)         => "ABaB "
  "ABab", :bottom, :remove(0)       => "Bab "
  "ABab", :bottom, :remove(3)       => "ABa "
  "ABab", :bottom, :move(0, 3)      => "BabA "
  "ABab", :bottom, :move(3, 0)      => "bABa "
  "ABab", :bottom, :move(1, 1)      => "ABab "
  "ABab", :bottom, :keep(0, 0)      => " "
  "ABab", :bottom, :keep(4, 0)      => "ABab "
  "AA aB", :bottom, :add(turned_b)  => "AAb aB"
  "AA aB", :top, :add(turned_b)     => "AA baB"
  "AA aB", :bottom, :remove(1)      => "A aB"
  "AA aB", :top, :remove(2)         => "AA B"
  "AA aB", :top, :remove(3)         => "AA a"
  "AA aB", :top, :turn(2)           => "AA AB"
  "AA aB", :top, :move(3, 2)        => "AA Ba"
  "Ab aB", :top, :keep(1, 1)        => "A B"
  "Ab aB", :top, :keep(0, 2)        => " aB"
  "ABa bAB", :bottom, cutting(0, 2) => "a bAB"
  "ABa bAB", :bottom, cutting(1, 3) => "A bAB"
  "ABa bAB", :top, cutting(3, 5)    => "ABa B"
  "ABa bAB", :top, cutting(4, 6)    => "ABa b"
}

fn played(halves: Str, end: End, change: Change) -> Text {
  write_halves(Board(set_of(purse), halves_of(purse, halves)).after(end, change).halves())
}

test played {
  "A b", :top, :turn(1)          => "AB "
  "AA B", :bottom, :remove(1)    => "AB "
  "BB a", :top, :add(turned_b)   => "ba "
  "Ab aa", :bottom, :turn(1)     => "AB "
  "A a", :top, :remove(1)        => "A "
  "A a", :bottom, :add(turned_b) => "Ab a"
}

fn offered(halves: Str, end: End) -> (Int, Int)? {
  board = Board(set_of("r-rr"), halves_of("r-rr", halves))
  board.loop_at(end).map(run => (run.from, run.to))
}

// No loop runs across the gap, and the top's is the first from the top stop.
test offered {
  "AAAaa a", :bottom => (2, 4)
  "AAAaa a", :top    => none
  "A AAaaa", :bottom => none
  "A AAaaa", :top    => (2, 4)
  "A AaaAaaa", :top  => (4, 6)
  "AA a", :bottom    => none
  "AA a", :top       => none
}
