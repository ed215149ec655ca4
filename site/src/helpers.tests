import ./notation
import ./segment { Segment }

pub fn set_of(text: Str) -> List<Segment> {
  notation.read_set(text) else panic("{text} isn't a set")
}

pub fn chain_of(set: Str, text: Str) -> List<Segment> {
  notation.read_chain(set_of(set), text) else panic("{text} isn't a chain of {set}")
}
