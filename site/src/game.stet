// The state of one puzzle while it's being played.
import extra/undo
import ./board { Board, Change }
import ./halves { End, Halves }
import ./hint { Hint }
import ./meeting
import ./puzzle { Puzzle }
import ./saved
import ./segment { Segment }
import ./sound
import ./zipper { count_fitting }

// The board as a step left it, and the end where that step was made.
data Step { board: Board, made_at: End = :bottom }

// Saved text can be edited, so it may hold halves that should have become one.
fn saved_halves(puzzle: Puzzle) -> Halves {
  saved.progress.draft(puzzle).settled(:bottom).settled(:top)
}

pub helper game(puzzle: Puzzle) {
  var latest = Step { board: Board(puzzle.segments, saved_halves(puzzle)) }
  var history = undo.History<Step>.new()
  var selected_id: Int? = none

  // The end that the player is at. It's the bottom whenever the zipper is closed.
  pub var end = End.bottom

  // The answer to the latest request for a hint, which lasts until the chain or the end changes.
  pub var tip: Hint? = none

  // Whether Undo, Redo or another tab brought the board, and not an edit that was made here.
  pub var is_replayed = false

  pub live board = @latest.board
  pub live halves = @board.halves()

  // These two are the half that the player is at.
  pub live chain: List<Segment> = @halves.half(@end)
  pub live zipper = @halves.zipper(@end)

  pub live is_closed = @halves.zipper(:bottom).state() is :closed
  pub live offer = meeting.find(@halves)
  pub live offered_loop = @board.loop_at(@end)
  pub live can_undo = @history.can_undo()
  pub live can_redo = @history.can_redo()

  // The position on the board of the segment that the player has picked out, in the player's half.
  pub live selected = @board.links.find_where(link => link.id == @selected_id)

  pub fn go_to(wanted: End) {
    reached: End = if @is_closed { :bottom } else { wanted }
    if reached == @end { return }
    @end = reached
    @selected_id = none
    @tip = none
  }

  fn step_to(take next: Board) {
    if next != @board {
      @history.record(replace(edit @latest, Step { board: next, made_at: @end }))
    }

    @is_replayed = false
    settle(@end)
  }

  fn change(change: Change) { step_to(@board.after(@end, change)) }

  // Another tab may be playing this puzzle too. What it does is a step here, which Undo can take
  // back, so that neither tab's chain is saved over the other's unseen.
  task follow_other_tabs {
    restart on saved.progress.draft(puzzle)

    draft = saved_halves(puzzle)
    if draft == @halves { return }
    step = Step { board: Board(puzzle.segments, draft), made_at: saved.progress.made_at(puzzle) }
    @history.record(replace(edit @latest, step))
    @is_replayed = true
    @selected_id = none
    @tip = none
    go_to(@end)
  }

  // Every change that's made in this tab ends here.
  fn settle(made_at: End) {
    @tip = none
    saved.record(puzzle, @halves, made_at)
    go_to(made_at)
    sound.wake()
    match @zipper.state() {
      :jammed(_, _) => sound.jam()
      :closed => sound.fanfare()
      else => {}
    }
  }

  // A closed zipper takes no more, so that one click too many can't open it again.
  pub fn add(piece: Segment) {
    if @is_closed { return }
    @selected_id = none
    change(:add(piece))
  }

  pub fn select(at: Size) {
    id = @board.links[at].id
    go_to(@board.end_of(at))
    @selected_id = if @selected_id == id { none } else { id }
  }

  // Turning and removing act on the selected segment, or else on the one next to the gap.
  pub live target: Size? = if @chain.is_empty() {
    none
  } else {
    @selected else (if @end == :bottom { @board.gap - 1 } else { @board.gap })
  }

  pub fn turn() { change(:turn(@target else return)) }

  pub fn remove() {
    change(:remove(@target else return))
    @selected_id = none
  }

  pub fn move(from: Size, to: Size) {
    go_to(@board.end_of(from))
    change(:move(from, to))
  }

  pub live can_mirror = not @is_closed and not @chain.is_empty()

  pub fn mirror() {
    if not @can_mirror { return }
    @selected_id = none
    step_to(@board.after_mirror(@end))
  }

  fn cut(cutting: Change) {
    change(cutting)
    @selected_id = none
  }

  fn keep(count: Size) { cut(@board.cutting_back(@end, count)) }

  pub fn start_over() { cut(:keep(0, 0)) }

  pub fn join() {
    if @offer is some(found) { cut(:keep(found.first, found.last)) }
  }

  pub fn cut_loop() {
    if @offered_loop is none { return }
    @selected_id = none
    step_to(@board.after_cut(@end))
  }

  pub fn unjam() { keep(count_fitting(@halves.seen_from(@end))) }

  pub live hinted_piece = if @tip is some(:go_on(more)) { more.first() } else { none }

  // Asks for a hint, or follows the one that's showing.
  pub fn step_hint() {
    if @hinted_piece is some(piece) {
      add(piece)
    } else if @tip is some(:go_back(count, _)) {
      keep(count)
    } else if not @is_closed {
      @tip = hint.hint_at(puzzle, saved.progress, @halves, @end)
    }
  }

  pub fn undo() {
    made_at = copy @latest.made_at
    if not @history.undo(edit @latest) { return }
    @is_replayed = true
    @selected_id = none
    settle(made_at)
  }

  pub fn redo() {
    if not @history.redo(edit @latest) { return }
    @is_replayed = true
    @selected_id = none
    settle(@latest.made_at)
  }
}
