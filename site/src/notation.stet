// Sets and chains as short texts, for links, for saving and for writing puzzles down.
//
// A tooth is the first letter of its shape. A set such as "srd-s.r-rdr" gives each segment's left
// and right teeth, from the bottom up. A chain such as "ABa" names segments by their letters, in
// lower case for one that's turned.
import ./segment { Label, Run, Segment, Tooth, both_ways, most_segments }
import ./sketch { Sketch, to_segments }

const letters = "ABCDE"

pub fn letter(label: Label) -> Str { letters[label..label + 1] }

fn tooth_code(tooth: Tooth) -> Str { tooth.name[..1] }

fn piece_code(piece: Segment) -> Text {
  if piece.is_turned { letter(piece.label).lower_ascii() } else { letter(piece.label) }
}

fn write_teeth(teeth: [Tooth]) -> Text { teeth.map(tooth => tooth_code(tooth)).join("") }

pub fn write_sketches(sketches: [Sketch]) -> Text {
  sketches.map(sketch => "{write_teeth(sketch.left)}-{write_teeth(sketch.right)}").join(".")
}

pub fn write_set(segments: [Segment]) -> Text {
  write_sketches(segments.map(segment => Sketch { left: segment.left, right: segment.right }))
}

pub fn write_chain(chain: [Segment]) -> Text { chain.map(piece_code).join("") }

fn read_run(text: Str) -> Run? {
  var teeth = List<Tooth>()
  for code in text.chars {
    teeth.push(try Tooth.all.first_where(tooth => tooth_code(tooth) == "{code}"))
  }

  Run.of(teeth)
}

pub fn read_sketches(text: Str) -> List<Sketch>? {
  var sketches = List<Sketch>()
  for part in text.split('.') {
    (left, right) = part.cut('-')
    sketches.push(Sketch { left: try read_run(left), right: try read_run(try right) })
  }

  if sketches.size > most_segments { return none }
  sketches
}

pub fn read_set(text: Str) -> List<Segment>? { to_segments(try read_sketches(text)) }

pub fn read_chain(segments: [Segment], text: Str) -> List<Segment>? {
  claim if result is some(chain) { chain.all(piece => both_ways(segments).has(piece)) }

  pieces = both_ways(segments)
  var chain = List<Segment>()
  for code in text.chars {
    chain.push(try pieces.first_where(piece => piece_code(piece) == "{code}"))
  }

  chain
}
