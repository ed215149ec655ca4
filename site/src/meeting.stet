// Finds where two halves would have met, if the player has gone past it.
import ./halves { Halves }
import ./segment { Segment }
import ./zipper { State, Zipper, is_solution, left_teeth, right_teeth }

// The bottom's `first` segments, followed by the top's `last`, close the zipper.
pub data Meeting { first: Size, last: Size }

pub spec fn meet(halves: Halves, first: Int, last: Int) -> Bool {
  1 <= first <= halves.bottom.size
    and 1 <= last <= halves.top.size
    and is_solution(halves.bottom[..first] + halves.top[halves.top.size - last..])
}

// Whether no other meeting is shorter, or as short with more of the bottom.
spec fn is_best(halves: Halves, found: Meeting, up_to: Int) -> Bool {
  every first in 1..=up_to {
    every last in 1..=halves.top.size {
      if meet(halves, first, last) {
        found.first + found.last < first + last
          or (found.first + found.last == first + last and found.first >= first)
      }
    }
  }
}

spec fn never_meet(halves: Halves, up_to: Int) -> Bool {
  every first in 1..=up_to {
    every last in 1..=halves.top.size { not meet(halves, first, last) }
  }
}

// Each start's tail is looked for among the endings' aims, since zipping up every pair of a start
// and an ending would be too slow for long halves.
pub fn find(halves: Halves) -> Meeting? {
  claim (result is none) == never_meet(halves, halves.bottom.size)
  claim if result is some(found) {
    meet(halves, found.first, found.last) and is_best(halves, found, halves.bottom.size)
  }

  (bottom, top) = (halves.bottom[..], halves.top[..])
  if bottom.is_empty() or top.is_empty() { return none }

  aims = List.filled_by(top.size, at => aim_for(top[top.size - 1 - at..]))
  var best: Meeting? = none
  for first in 1..=bottom.size {
    invariant match best {
      some(found) => found.first < first
        and meet(halves, found.first, found.last)
        and is_best(halves, found, first - 1)
      none => never_meet(halves, first - 1)
    }

    prove every last in 1..=top.size {
      meet(halves, first, last) == reaches(bottom[..first], aims[last - 1])
    }

    last = 1 + (first_met(bottom[..first], aims) else continue)
    if best is not some(found) or first + last <= found.first + found.last {
      best = Meeting { first, last }
    }
  }

  best
}

// Whether a chain that isn't empty has this tail, or has none if the state is closed.
spec fn reaches(chain: [Segment], state: State) -> Bool {
  match state {
    :open(:left, tail) => tail.size > 0 and left_teeth(chain) + tail == right_teeth(chain)
    :open(:right, tail) => tail.size > 0 and right_teeth(chain) + tail == left_teeth(chain)
    :closed => is_solution(chain)
    :empty | :jammed(_, _) => false
  }
}

fn aim_for(ending: [Segment]) -> State {
  claim every start: List<Segment> {
    if start.size > 0 and ending.size > 0 { is_solution(start + ending) == reaches(start, result) }
  }

  Zipper.from_top(ending).state().counterpart()
}

// The position of the first of the aims that this start of a chain meets.
fn first_met(start: [Segment], aims: [State]) -> Size? {
  claim match result {
    some(at) => at < aims.size
      and reaches(start, aims[at])
      and every earlier in 0..at { not reaches(start, aims[earlier]) }
    none => every aim in aims { not reaches(start, aim) }
  }

  state = Zipper(start).state()
  if state is :empty | :jammed(_, _) { none } else { aims.find(state) }
}
