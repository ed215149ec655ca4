// What a player has done so far, as it's saved.
import json { Json }
import ./notation
import ./puzzle { Garment, Puzzle }
import ./segment { Segment }
import ./zipper { closes }

// Both are chains, as notation.stet writes them. `best` is empty until the zipper has been closed.
pub data Attempt { draft: Text = "", best: Text = "" }

// The key is a puzzle's set, so homemade puzzles are remembered just as supplied ones are.
pub data Progress { attempts: Map<Text, Attempt> = Map() }
pub Progress is Json

fn Progress.attempt(self, puzzle: Puzzle) -> Attempt {
  @attempts.get(notation.write_set(puzzle.segments)) else Attempt {}
}

pub fn Progress.draft(self, puzzle: Puzzle) -> List<Segment> {
  notation.read_chain(puzzle.segments, @attempt(puzzle).draft) else []
}

// The length of the shortest chain that has closed the puzzle. Saved text can be edited, so the
// chain is checked again.
pub fn Progress.best(self, puzzle: Puzzle) -> Size? {
  chain = try notation.read_chain(puzzle.segments, @attempt(puzzle).best)
  if closes(chain) { chain.size } else { none }
}

pub fn Progress.record(edit self, puzzle: Puzzle, chain: [Segment]) {
  is_best = closes(chain) and chain.size < (@best(puzzle) else Size.max_items())
  edit attempt = @attempts.get_or_insert(notation.write_set(puzzle.segments), Attempt {})
  attempt.draft = notation.write_chain(chain)
  if is_best { attempt.best = attempt.draft }
}

pub fn Progress.first_open(self) -> Garment? {
  Garment.all.first_where(garment => @best(garment.puzzle()) is none)
}
