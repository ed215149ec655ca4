// What the page says about segments and zippers.
import ./halves { End }
import ./hint { Hint }
import ./loops { Loop }
import ./meeting { Meeting }
import ./notation
import ./search { Verdict }
import ./segment { Segment, Tooth }
import ./zipper { State, Zipper }

pub fn piece_name(piece: Segment) -> Text {
  letter = notation.letter(piece.label)
  if piece.is_turned { "{letter} turned" } else { letter }
}

pub fn teeth_names(teeth: [Tooth]) -> Text { teeth.map(tooth => tooth.name).join(", ") }

pub fn describe_piece(piece: Segment) -> Text {
  "Left: {teeth_names(piece.left)}. Right: {teeth_names(piece.right)}."
}

// `with_noun` would put a comma in a thousand.
fn tooth_count(count: Size) -> Text {
  claim result.starts_with("{count} ")

  if count == 1 { "{count} tooth" } else { "{count} teeth" }
}

pub fn picture_name(zipper: Zipper, end: End) -> Text {
  subject = if end == :top { "The top of the zipper" } else { "The zipper" }
  left = tooth_count(zipper.left.size)
  "{subject}, with {left} on the left and {zipper.right.size} on the right"
}

pub fn headline(state: State, slider: Int, end: End) -> Text {
  claim (result == "Zipped!") == (state is :closed)
  claim if state is :open(behind, tail) {
    result.starts_with("The {behind.name} tape needs {tail.size} ")
  }

  match state {
    :empty => "Pick a segment to begin."
    :open(behind, tail) => "The {behind.name} tape needs {tooth_count(tail.size)}"
    :jammed(_, _) if end == :top => "Jammed at tooth {slider + 1} from the top"
    :jammed(_, _) => "Jammed at tooth {slider + 1}"
    :closed => "Zipped!"
  }
}

// What goes under the headline. An open zipper has its tail there instead.
pub fn remark(state: State, slider: Int, end: End) -> Text {
  match state {
    :empty => "Teeth are read from the {if end == :top { "top down" } else { "bottom up" }}."
    :open(_, _) => ""
    :jammed(left, right) => "It's {left.name} against {right.name}."
    :closed => "All {slider} pairs of teeth match."
  }
}

// The line under the status line, whose `aim` is for the half at `other`.
pub fn aim_headline(aim: State, other: End) -> Text {
  claim if aim is :open(behind, tail) {
    result.starts_with("To meet the {other.name}: the {behind.name} tape needs {tail.size} ")
  }

  match aim {
    :open(behind, tail) =>
      "To meet the {other.name}: the {behind.name} tape needs {tooth_count(tail.size)}"
    :jammed(_, _) => "The {other.name} is jammed."
    :empty => "The {other.name} is empty."
    :closed => "The {other.name} closes by itself."
  }
}

pub fn meeting_text(meeting: Meeting) -> Text {
  claim result.starts_with("Your first {meeting.first} ")
    and result.ends_with(" your last {meeting.last}")

  verb = if meeting.first == 1 { "meets" } else { "meet" }
  "Your first {meeting.first} {verb} your last {meeting.last}"
}

pub fn loop_text(run: Loop) -> Text { "A loop of {run.size()} segments" }

pub fn record(verdict: Verdict, best: Size?) -> Text {
  claim (result == "This set can never close") == (verdict is :impossible)
  claim (result == "Undecided") == (verdict is :undecided and best is none)

  yours = if best is some(length) { " · Your best: {length}" } else { "" }
  match verdict {
    :closable(chain) => "Shortest known: {min(chain.size, best else chain.size)}{yours}"
    :impossible => "This set can never close"
    :undecided => if best is some(length) { "Your best: {length}" } else { "Undecided" }
  }
}

pub fn hint_text(hint: Hint, chain_length: Int) -> Text {
  claim (result == "No chain of these segments can close.") == (hint is :impossible)
  claim result.starts_with("This chain can never close.") == (hint is :go_back(_, true) | :dead_end)
  claim result.starts_with("Undecided") == (hint is :undecided)

  match hint {
    :go_on([]) => "It's closed."
    :go_on([last]) => "{piece_name(last)} closes it."
    :go_on(more) => "Try {piece_name(more[0])}. It can close in {more.size} more."
    :go_back(keep, true) => "This chain can never close. {way_on(chain_length - keep)}"
    :go_back(keep, false) => "The search ran out from here. {way_on(chain_length - keep)}"
    :dead_end => "This chain can never close. Whether another can is undecided."
    :impossible => "No chain of these segments can close."
    :undecided => "Undecided: the search ran out without finding a way to close it."
  }
}

fn way_on(count: Int) -> Text { "There's a way on if you take back {count}." }

const maybe_no_chain = "The search ran out before it found an answer. There may be a chain that it didn't reach, or there may be none."

// A title, and a sentence or two to go under it.
pub fn verdict_text(verdict: Verdict, best: Size?) -> (Text, Text) {
  claim (result.0 == "It closes") == (verdict is :closable(_))
  claim (result.0 == "It can never close") == (verdict is :impossible)
  claim (result.0 == "Undecided") == (verdict is :undecided)
  claim (result.1 == maybe_no_chain) == (verdict is :undecided and best is none)

  match verdict {
    :closable(chain) => ("It closes", "The search found a chain of {chain.size} segments. Can you?")
    :impossible => (
      "It can never close",
      "Every chain of these segments jams, or comes back to a tail that it has had before.",
    )
    :undecided if best is some(length) => (
      "Undecided",
      "The search ran out, but you've closed this set yourself, with {length} segments.",
    )
    :undecided => ("Undecided", maybe_no_chain)
  }
}
