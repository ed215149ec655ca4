// Sets, chains and halves from their written forms, for the tests of the rules.
import ../halves { Halves }
import ../notation
import ../segment { Segment }

pub fn set_of(text: Str) -> List<Segment> {
  notation.read_set(text) else panic("{text} isn't a set")
}

pub fn chain_of(set: Str, text: Str) -> List<Segment> {
  notation.read_chain(set_of(set), text) else panic("{text} isn't a chain of {set}")
}

// Halves are written in finished order, with a space for the gap, as in "BABa bab".
pub fn halves_of(set: Str, text: Str) -> Halves {
  (bottom, top) = text.cut(' ')
  Halves { bottom: chain_of(set, bottom), top: chain_of(set, top else "") }
}

pub fn write_halves(halves: Halves) -> Text {
  "{notation.write_chain(halves.bottom)} {notation.write_chain(halves.top)}"
}
