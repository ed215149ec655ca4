import ./model { Tapes, letters_of }
import ./puzzle { Garment }
import ./testing/chains { chain_of }

fn found(set: Str, chain: Str) -> (Int, Int)? {
  find(chain_of(set, chain)).map(run => (run.from, run.to))
}

const hoodie = Garment.hoodie.set
const purse = Garment.purse.set

test found {
  hoodie, ""              => none
  hoodie, "babA"          => none
  hoodie, "babAB"         => (1, 5)
  hoodie, "babABC"        => (1, 5)
  hoodie, "BABaBcbaBAbab" => (6, 10)
  "r-rr", "AAAaa"         => (2, 4)
  "r-rr.rrr-r", "AB"      => none
  purse, "ABA"            => (0, 2)
}

test "the whole of a closed zipper isn't offered, but a start that closes is" {
  expect found(purse, "AB") is none and found(hoodie, "BABaBcbab") is none
  expect found(purse, "ABba") == (0, 2)
}

test "the same jam twice is no loop" { expect found("r-dd", "AAaa") is none }

test "tails of one length are no loop if their shapes come in another order" {
  set = "r-rrd.r-rd.dr-r"
  expect Tapes(set, "A").needs("left") == "rd" and Tapes(set, "ABC").needs("left") == "dr"
  expect found(set, "ABC") is none
}

test "a loop at the far end of two thousand segments is found quickly" {
  expect found("r-rrrr", "{"A".repeat(1999)}a") == (1998, 2000)
}

type Picks = List<u8> where it.size <= 14

// A segment that's picked at random nearly always jams, so most picks are among those that don't.
test "the loop is the one that's found by comparing every start with every other" (picks: Picks) {
  set = each("r-rr.rr-rrr.r-rrr", "r-rd.d-dd", "r-rr.d-dd", hoodie, purse)
  var chain = ""
  for pick in picks {
    fitting = letters_of(set).filter(letter => not Tapes(set, chain + letter).is_jammed())
    letters = if pick >= 240 or fitting.is_empty() { letters_of(set) } else { fitting }
    chain.add(letters[pick % letters.size])
    expect found(set, chain) == model.offered_loop(set, chain, false)
  }
}
