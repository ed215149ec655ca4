import ./helpers { chain_of, set_of }
import ./notation

const purse = "srd-s.r-rdr"

fn edited(chain: Str, change: Change) -> Text {
  var board = Board(set_of(purse), chain_of(purse, chain))
  board.apply(change)
  notation.write_chain(board.chain())
}

// The claims say nothing about a call that panics, so these try each change at both ends.
test edited {
  "ABab", :turn(0)    => "aBab"
  "ABab", :turn(3)    => "ABaB"
  "ABab", :remove(0)  => "Bab"
  "ABab", :remove(3)  => "ABa"
  "ABab", :move(0, 3) => "BabA"
  "ABab", :move(3, 0) => "bABa"
  "ABab", :move(1, 1) => "ABab"
  "ABab", :keep(0)    => ""
  "ABab", :keep(4)    => "ABab"
}
