// The state of one puzzle while it's being played.
import extra/undo
import ./board { Board, Change }
import ./hint { Hint }
import ./puzzle { Puzzle }
import ./saved
import ./segment { Segment }
import ./sound
import ./zipper { Zipper, count_fitting }

pub helper game(puzzle: Puzzle) {
  pub var board = Board(puzzle.segments, saved.progress.draft(puzzle))
  var history = undo.History<Board>.new()
  var selected_id: Int? = none

  // The answer to the latest request for a hint, which lasts until the chain changes.
  pub var tip: Hint? = none

  pub live chain = @board.chain()
  pub live zipper = Zipper(@chain)
  pub live is_closed = @zipper.state() is :closed
  pub live can_undo = @history.can_undo()
  pub live can_redo = @history.can_redo()

  // The position in the chain of the segment that the player has picked out.
  pub live selected = @board.links.find_where(link => link.id == @selected_id)

  fn change(change: Change) {
    @history.change(edit @board, it => it.play(:bottom, change))
    settle()
  }

  // Another tab may be playing this puzzle too. What it does is a step here, which Undo can take
  // back, so that neither tab's chain is saved over the other's unseen.
  task follow_other_tabs {
    restart on saved.progress.draft(puzzle)

    draft = saved.progress.draft(puzzle)
    if draft == @board.halves() { return }
    @history.change(edit @board, it => it = Board(puzzle.segments, draft))
    @selected_id = none
    @tip = none
  }

  // Every change that's made in this tab ends here.
  fn settle() {
    @tip = none
    saved.record(puzzle, @board.halves(), :bottom)
    sound.wake()
    match @zipper.state() {
      :jammed(_, _) => sound.jam()
      :closed => sound.fanfare()
      else => {}
    }
  }

  // A closed zipper takes no more, so that one click too many can't open it again.
  pub fn add(piece: Segment) {
    if @is_closed { return }
    @selected_id = none
    change(:add(piece))
  }

  pub fn select(id: Int) {
    @selected_id = if @selected_id == id { none } else { id }
  }

  // Turning and removing act on the selected segment, or else on the last.
  pub live target: Size? = if @chain.is_empty() { none } else { @selected else (@chain.size - 1) }

  pub fn turn() { change(:turn(@target else return)) }

  pub fn remove() {
    change(:remove(@target else return))
    @selected_id = none
  }

  pub fn move(from: Size, to: Size) { change(:move(from, to)) }

  pub fn keep(count: Size) {
    change(@board.cutting_back(:bottom, count))
    @selected_id = none
  }

  pub fn unjam() { keep(count_fitting(@chain)) }

  pub live hinted_piece = if @tip is some(:go_on(more)) { more.first() } else { none }

  // Asks for a hint, or follows the one that's showing.
  pub fn step_hint() {
    if @hinted_piece is some(piece) {
      add(piece)
    } else if @tip is some(:go_back(count, _)) {
      keep(count)
    } else if not @is_closed {
      @tip = hint.hint(puzzle, saved.progress, @chain)
    }
  }

  pub fn undo() {
    if not @history.undo(edit @board) { return }
    @selected_id = none
    settle()
  }

  pub fn redo() {
    if not @history.redo(edit @board) { return }
    @selected_id = none
    settle()
  }
}
