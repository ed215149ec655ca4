// Sets and chains as short texts, for links, for saving and for writing puzzles down.
//
// A tooth is the first letter of its shape. A set such as "srd-s.r-rdr" gives each segment's left
// and right teeth, from the bottom up. A chain such as "ABa" names segments by their letters, in
// lower case for one that's turned.
import ./segment { Label, Run, Segment, Tooth, both_ways, is_set, most_segments }
import ./sketch { Sketch, to_segments }
import ./tail { is_made_of }

const letters = "ABCDE"

pub fn letter(label: Label) -> Str { letters[label..label + 1] }

table tooth_code(tooth: Tooth) -> u8 {
  :round   => 'r'
  :diamond => 'd'
  :square  => 's'
}

fn piece_code(piece: Segment) -> u8 {
  first: u8 = if piece.is_turned { 'a' } else { 'A' }
  first + u8(piece.label)
}

fn write_teeth(teeth: [Tooth]) -> Text {
  claim result.bytes == teeth.map(tooth_code)

  var text = ""
  for tooth in teeth { text.push(tooth_code(tooth)) }

  text
}

spec fn sketch_code(sketch: Sketch) -> [u8] {
  sketch.left.map(tooth_code) + ['-'] + sketch.right.map(tooth_code)
}

pub fn write_sketches(sketches: [Sketch]) -> Text {
  claim if sketches.size > 0 { result.parts('.') == sketches.map(sketch_code) }

  var text = ""
  for at, sketch in sketches {
    invariant if at == 0 { text == "" } else { text.parts('.') == sketches[..at].map(sketch_code) }

    proof parts_join(text, '.', sketch_code(sketch))
    if at > 0 { text.add(".") }
    text.add("{write_teeth(sketch.left)}-{write_teeth(sketch.right)}")
  }

  text
}

pub fn write_set(segments: [Segment]) -> Text {
  write_sketches(segments.map(segment => Sketch { left: segment.left, right: segment.right }))
}

pub fn write_chain(chain: [Segment]) -> Text {
  claim result.bytes == chain.map(piece_code)

  var text = ""
  for piece in chain { text.push(piece_code(piece)) }

  text
}

fn read_run(text: Str) -> Run? {
  claim if result is some(run) { run.map(tooth_code) == text.bytes }
  claim every run: Run {
    if run.map(tooth_code) == text.bytes { result == run }
  }

  var teeth = List<Tooth>()
  for code in text.bytes {
    teeth.push(try Tooth.all.first_where(tooth => tooth_code(tooth) == code))
  }

  Run.of(teeth)
}

fn read_sketch(text: Str) -> Sketch? {
  claim every sketch: Sketch {
    if sketch_code(sketch) == text.bytes { result == sketch }
  }

  (left, right) = text.cut('-')
  Sketch { left: try read_run(left), right: try read_run(try right) }
}

pub fn read_sketches(text: Str) -> List<Sketch>? {
  claim if result is some(sketches) { 1 <= sketches.size <= 5 }
  claim every written: List<Sketch> {
    if written.size <= 5 and text.parts('.') == written.map(sketch_code) { result == written }
  }

  var sketches = List<Sketch>()
  for at, part in text.split('.') {
    invariant sketches.size == at
    invariant every written: List<Sketch> {
      if text.parts('.') == written.map(sketch_code) { sketches == written[..at] }
    }

    sketches.push(try read_sketch(part))
  }

  if sketches.size > most_segments { return none }
  sketches
}

pub fn read_set(text: Str) -> List<Segment>? {
  claim if result is some(segments) { is_set(segments) }

  to_segments(try read_sketches(text))
}

pub fn read_chain(segments: [Segment], text: Str) -> List<Segment>? {
  claim if result is some(chain) { chain.all(piece => both_ways(segments).has(piece)) }
  claim if result is some(chain) { chain.map(piece_code) == text.bytes }
  claim (result is none)
    == any code in text.bytes { both_ways(segments).all(piece => piece_code(piece) != code) }

  pieces = both_ways(segments)
  var chain = List<Segment>()
  for code in text.bytes {
    chain.push(try pieces.first_where(piece => piece_code(piece) == code))
  }

  chain
}

pub proof fn a_chain_reads_back(segments: [Segment], chain: [Segment]) {
  claim if is_set(segments) and is_made_of(both_ways(segments), chain) {
    read_chain(segments, write_chain(chain)) == chain
  }
}

pub proof fn a_set_reads_back(segments: [Segment]) {
  require is_set(segments)
  claim read_set(write_set(segments)) == segments
}
