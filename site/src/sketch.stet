// A homemade set while it's being designed.
import random
import ./reach { needs_more_than }
import ./search
import ./segment { Label, Run, Segment, Side, Tooth, both_ways, is_set }
import ./tail { is_made_of }
import ./zipper { is_solution }

// Unlike a segment, a sketch may have tapes of the same length, on the way to something else.
pub data Sketch { left: Run, right: Run }

pub fn Sketch.run(self, side: Side) -> edit Run {
  if side == :left { @left } else { @right }
}

pub fn Sketch.is_even(self) -> Bool { @left.size == @right.size }

pub type Stitch = reshape(row: Size) | lengthen | shorten

// A stitch that would leave a tape bare or too long does nothing.
pub fn Sketch.apply(edit self, side: Side, stitch: Stitch) {
  var teeth: List<Tooth> = @run(side)
  match stitch {
    :reshape(row) => teeth[row] = Tooth.all[(Int(teeth[row]) + 1) % Tooth.all.size]
    :lengthen => teeth.push(:round)
    :shorten => teeth.truncate(teeth.size - 1)
  }

  if Run.of(teeth) is some(run) { @run(side) = run }
}

// Returns none unless the sketches make a set that keeps the rules.
pub fn to_segments(sketches: [Sketch]) -> List<Segment>? {
  claim (result is none) == (sketches.size > 5 or sketches.any(it => it.left.size == it.right.size))
  claim if result is some(segments) {
    segments.size == sketches.size
      and (segments.is_empty() or is_set(segments))
      and every at, segment in segments {
        segment.left == sketches[at].left and segment.right == sketches[at].right
      }
  }

  var segments = List<Segment>()
  for at, sketch in sketches {
    if sketch.is_even() { return none }
    segments.push(Segment { label: try Label.of(at), left: sketch.left, right: sketch.right })
  }

  segments
}

const shortest_invention = 8
const invention_budget = 300

// Whether the chain is a shortest way to close the set, and is worth looking for.
spec fn is_good_solution(segments: [Segment], chain: [Segment]) -> Bool {
  is_solution(chain)
    and is_made_of(both_ways(segments), chain)
    and needs_more_than(both_ways(segments), [], chain.size - 1)
    and chain.size >= 8
    and every segment in segments { chain.has(segment) or chain.has(segment.turned()) }
}

// Draws sets of three until one makes a good puzzle. That takes a few hundred tries.
pub fn invent(seed: Int) -> List<Sketch> {
  claim result.size == 3
  claim to_segments(result) is some(segments)
    and any chain: List<Segment> { is_good_solution(segments, chain) }

  var rng = random.new(seed)
  loop {
    sketches =
      List.filled_by(3, _ => Sketch { left: random_run(edit rng), right: random_run(edit rng) })
    if to_segments(sketches) is some(segments) and is_good_puzzle(segments) { return sketches }
  }
}

fn random_run(edit rng: random.Rng) -> Run {
  List.filled_by(1 + rng.below(segment.longest_run), _ => Tooth.all[rng.below(Tooth.all.size)])
}

fn is_good_puzzle(segments: [Segment]) -> Bool {
  :closable(chain) = search.search(both_ways(segments), [], invention_budget) else return false
  chain.size >= shortest_invention
    and segments.all(needed => chain.any(piece => piece.label == needed.label))
}
