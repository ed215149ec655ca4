// What a player has done so far, as it's saved.
import json { Json }
import ./halves { End, Halves }
import ./notation
import ./puzzle { Garment, Puzzle }
import ./segment { Segment }
import ./tail { is_made_of }
import ./zipper { closes, is_solution }

// The texts are chains, as notation.stet writes them. `best` is empty until the zipper has been
// closed. `made_at` is the end where the latest step was made, which another tab needs in order to
// undo it.
pub data Attempt { bottom: Text = "", best: Text = "", top: Text = "", made_at: End = :bottom }

// Players' saves have the bottom half under this name.
pub Attempt is Json { bottom as "draft" }

// The key is a puzzle's set, so homemade puzzles are remembered just as supplied ones are.
pub data Progress { attempts: Map<Text, Attempt> = Map() }
pub Progress is Json

fn Progress.attempt(self, puzzle: Puzzle) -> Attempt {
  @attempts.get(notation.write_set(puzzle.segments)) else Attempt {}
}

pub fn Progress.halves(self, puzzle: Puzzle) -> Halves {
  claim is_made_of(puzzle.pieces, result.bottom) and is_made_of(puzzle.pieces, result.top)

  attempt = @attempt(puzzle)
  Halves {
    bottom: notation.read_chain(puzzle.segments, attempt.bottom) else [],
    top: notation.read_chain(puzzle.segments, attempt.top) else [],
  }
}

pub fn Progress.made_at(self, puzzle: Puzzle) -> End { @attempt(puzzle).made_at }

// Saved text can be edited, so the chain is checked again.
fn Progress.best_chain(self, puzzle: Puzzle) -> List<Segment>? {
  chain = try notation.read_chain(puzzle.segments, @attempt(puzzle).best)
  if closes(chain) { chain } else { none }
}

// The length of the shortest chain that has closed the puzzle.
pub fn Progress.best(self, puzzle: Puzzle) -> Size? {
  // Whatever was saved, a best is the length of a chain that does close this puzzle.
  claim if result is some(length) {
    any chain: List<Segment> {
      chain.size == length and is_solution(chain) and is_made_of(puzzle.pieces, chain)
    }
  }

  @best_chain(puzzle)?.size
}

// The puzzle's own solution, or the player's best if that's shorter or is all there is.
pub fn Progress.shortest_known(self, puzzle: Puzzle) -> List<Segment>? {
  claim if result is some(chain) { is_solution(chain) and is_made_of(puzzle.pieces, chain) }
  claim if puzzle.verdict is :closable(found) { result is some(chain) and chain.size <= found.size }
  claim if @best(puzzle) is some(best) { result is some(chain) and chain.size <= best }

  own = @best_chain(puzzle) else return puzzle.solution()
  if puzzle.solution() is some(found) and found.size <= own.size { found } else { own }
}

// A chain that has closed is all in the bottom half.
pub fn Progress.record(edit self, puzzle: Puzzle, halves: Halves, made_at: End) {
  require halves.bottom.all(piece => puzzle.pieces.has(piece))
  require halves.top.all(piece => puzzle.pieces.has(piece))

  spec before = old self
  claim @halves(puzzle) == halves and @made_at(puzzle) == made_at
  claim @best(puzzle)
    == if is_solution(halves.bottom) {
      some(min(halves.bottom.size, before.best(puzzle) else halves.bottom.size))
    } else {
      before.best(puzzle)
    }

  claim every other: Puzzle {
    if other.segments != puzzle.segments { @attempt(other) == before.attempt(other) }
  }

  // No puzzle's best is ever lost, or made worse.
  claim every played: Puzzle {
    if before.best(played) is some(earlier) { @best(played) is some(now) and now <= earlier }
  }

  // What's saved is found again, and no other puzzle is saved under the same key.
  proof notation.a_chain_reads_back(puzzle.segments, halves.bottom)
  proof notation.a_chain_reads_back(puzzle.segments, halves.top)
  proof notation.a_set_reads_back(puzzle.segments)
  prove every other: Puzzle {
    if other.segments != puzzle.segments {
      notation.write_set(other.segments) != notation.write_set(puzzle.segments)
    }
  } by {
    notation.a_set_reads_back(other.segments)
  }

  chain = halves.bottom
  is_best = closes(chain) and (@best(puzzle) is not some(best) or chain.size < best)
  edit attempt = @attempts.get_or_insert(notation.write_set(puzzle.segments), Attempt {})
  attempt.bottom = notation.write_chain(chain)
  attempt.top = notation.write_chain(halves.top)
  attempt.made_at = made_at
  if is_best { attempt.best = attempt.bottom }
}

pub fn Progress.first_open(self) -> Garment? {
  Garment.all.first_where(garment => @best(garment.puzzle()) is none)
}

// So the heading never has both a best and "can never close" to report.
pub proof fn a_set_with_a_best_is_not_impossible(progress: Progress, puzzle: Puzzle) {
  claim if progress.best(puzzle) is not none { puzzle.verdict is not :impossible }
}
