// Finds a run of segments that got the player nowhere.
import ./segment { Segment, Tooth }
import ./zipper { Zipper }

// The segments from `from` up to `to`, which isn't one of them.
pub data Loop { from: Size, to: Size } where from < to

pub fn Loop.size(self) -> Size { @to - @from }

pub fn Loop.has(self, at: Size) -> Bool { @from <= at < @to }

// The loop that's completed first. Every start's unmatched teeth are read off the whole chain's
// tapes, since zipping up each start by itself would be too slow for a long chain.
pub fn find(chain: [Segment]) -> Loop? {
  zipper = Zipper(chain)
  var tails: List<([Tooth], [Tooth])> = [([], [])]
  var left = 0, right = 0
  for at, piece in chain {
    left += piece.left.size
    right += piece.right.size
    joined = min(left, right)
    if joined > zipper.slider { return none }

    tail = (zipper.left[joined..left], zipper.right[joined..right])
    if tails.find(tail) is some(from) {
      // The whole of a closed zipper is a loop too, but cutting that would undo the win.
      is_whole = from == 0 and at + 1 == chain.size
      return if is_whole { none } else { Loop { from, to: at + 1 } }
    }

    tails.push(tail)
  }

  none
}
