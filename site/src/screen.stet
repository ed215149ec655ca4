// Which screen an address asks for.
import ./notation
import ./puzzle { Garment }
import ./segment { Segment }
import ./sketch { Sketch }

pub type Screen = supplied(Garment) | homemade(List<Segment>) | workshop(List<Sketch>) | broken_link

// The arguments are the query's parameters of the same names.
pub fn Screen.of(puzzle: Str?, set: Str?, workshop: Str?) -> Screen? {
  if workshop is some(text) {
    return :workshop(notation.read_sketches(text) else return :broken_link)
  }

  if set is some(text) {
    return :homemade(notation.read_set(text) else return :broken_link)
  }

  :supplied(Garment.from_name(try puzzle) else return :broken_link)
}
