// Which screen an address asks for.
import ./notation
import ./puzzle { Garment }
import ./saved { Settings }
import ./segment { Segment }
import ./sketch { Sketch }

pub type Screen = supplied(Garment) | homemade(List<Segment>) | workshop(List<Sketch>) | broken_link

// The arguments are the query's parameters of the same names.
pub fn Screen.of(puzzle: Str?, set: Str?, workshop: Str?) -> Screen? {
  if workshop is some(text) {
    return :workshop(notation.read_sketches(text) else return :broken_link)
  }

  if set is some(text) {
    return :homemade(notation.read_set(text) else return :broken_link)
  }

  :supplied(Garment.from_name(try puzzle) else return :broken_link)
}

// The design that a newcomer gets.
const first_design: List<Sketch> =
  notation.read_sketches(Settings {}.design) else panic("the first design can't be read")

// The design that the top bar's link to the workshop asks for, given the one that's saved.
pub fn design_to_open(design: Str) -> Text {
  // Whatever was saved, the link opens a workshop. A design that can be read is never passed over.
  claim Screen.of(none, none, result) is some(:workshop(_))
  claim if notation.read_sketches(design) is not none { result == design }

  if notation.read_sketches(design) is none {
    notation.write_sketches(first_design)
  } else {
    design
  }
}
