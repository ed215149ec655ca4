import ./model { letters_of }
import ./puzzle { Garment }
import ./testing/chains { halves_of }

fn found(set: Str, halves: Str) -> (Int, Int)? {
  find(halves_of(set, halves)).map(meeting => (meeting.first, meeting.last))
}

const hoodie = Garment.hoodie.set
const purse = Garment.purse.set

// "AB" and "ba" each close the purse, but a meeting needs a segment from each half.
test found {
  hoodie, "BABa bab"            => none
  hoodie, "BABaBa cbab"         => (5, 4)
  hoodie, "BABaBa AAcbab"       => (5, 4)
  "r-rr", "AAAA aa"             => (1, 1)
  "r-rr.rr-rrr.r-rrr", "CaC ba" => (2, 1)
  purse, "ABA "                 => none
  purse, "ABA A"                => none
  purse, "ABa Aba"              => (2, 2)
  purse, "a a"                  => none
}

test "two halves of a thousand that never meet are searched quickly" {
  expect found("r-rr.d-dd", "A{"Aa".repeat(500)} {"bB".repeat(500)}b") is none
}

type Picks = List<u8> where it.size <= 8

// In these sets, halves that are picked at random often meet.
test "the meeting is the one that's found by trying every start with every ending" (
  below: Picks,
  above: Picks,
) {
  set = each("r-rr.rr-rrr.r-rrr", "r-rd.d-dd", "r-rr.d-dd")
  letters = letters_of(set)
  bottom = below.map(pick => letters[pick % letters.size]).join("")
  top = above.map(pick => letters[pick % letters.size]).join("")
  expect found(set, "{bottom} {top}") == model.meeting(set, bottom, top)
}
