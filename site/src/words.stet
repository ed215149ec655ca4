// What the page says about segments and zippers.
import ./notation
import ./search { Verdict }
import ./segment { Segment, Tooth }
import ./zipper { State }

pub fn piece_name(piece: Segment) -> Text {
  letter = notation.letter(piece.label)
  if piece.is_turned { "{letter} turned" } else { letter }
}

pub fn teeth_names(teeth: [Tooth]) -> Text { teeth.map(tooth => tooth.name).join(", ") }

pub fn describe_piece(piece: Segment) -> Text {
  "Left: {teeth_names(piece.left)}. Right: {teeth_names(piece.right)}."
}

pub fn headline(state: State, slider: Int) -> Text {
  match state {
    :empty => "Pick a segment to begin."
    :open(behind, _) => "The {behind.name} tape needs"
    :jammed(_, _) => "Jammed at tooth {slider + 1}"
    :closed => "Zipped!"
  }
}

pub fn record(verdict: Verdict, best: Size?) -> Text {
  yours = if best is some(length) { " · Your best: {length}" } else { "" }
  match verdict {
    :closable(chain) => "Shortest known: {min(chain.size, best else chain.size)}{yours}"
    :impossible => "This set can never close"
    :undecided => if best is some(length) { "Your best: {length}" } else { "Undecided" }
  }
}
