// What the page keeps in the browser.
import storage
import ./progress { Progress }
import ./puzzle { Puzzle }
import ./segment { Segment }

live progress_slot = storage.slot("zipper.progress", Progress {})

pub live progress = @progress_slot.value

pub fn record(puzzle: Puzzle, chain: [Segment]) {
  @progress_slot.change(it => it.record(puzzle, chain))
}
