// The state of one puzzle while it's being played.
import extra/undo
import ./board { Board, Change }
import ./halves { End, Halves }
import ./hint { Hint }
import ./meeting
import ./puzzle { Puzzle }
import ./saved
import ./segment { Segment }
import ./sound
import ./zipper { count_fitting }

// The board as a step left it, and the end where that step was made.
data Step { board: Board, made_at: End = :bottom }

// What can bring a step, and what the step then does besides changing the board. Each one puts the
// hint away, and so does going to the other end, which always lets go of the picked letter too.
table Cause    | keeps_pick: Bool | win_takes_focus: Bool | saves_and_sounds: Bool {
  turn_or_move | true             | true                  | true
  other_edit   | false            | true                  | true
  undo_or_redo | false            | false                 | true
  another_tab  | false            | false                 | false
}

// Saved text can be edited, so it may hold halves that should have become one.
fn saved_halves(puzzle: Puzzle) -> Halves {
  saved.progress.halves(puzzle).settled(:bottom).settled(:top)
}

pub helper game(puzzle: Puzzle) {
  var latest = Step { board: Board(puzzle.segments, saved_halves(puzzle)) }
  var history = undo.History<Step>.new()
  var selected_id: Int? = none

  // The end that the player is at. It's the bottom whenever the zipper is closed.
  pub var end = End.bottom

  // The answer to the latest request for a hint, which lasts until the chain or the end changes.
  pub var tip: Hint? = none

  pub live board = @latest.board
  pub live halves = @board.halves()

  // These two are the half that the player is at.
  pub live half: List<Segment> = @halves.half(@end)
  pub live zipper = @halves.zipper(@end)

  pub live is_closed = @halves.zipper(:bottom).state() is :closed
  pub live offered_join = meeting.find(@halves)
  pub live offered_loop = @board.loop_at(@end)
  pub live can_undo = @history.can_undo()
  pub live can_redo = @history.can_redo()

  // The position on the board of the segment that the player has picked out, in the player's half.
  pub live selected = @board.links.find_where(link => link.id == @selected_id)

  // Whether the button that leads on to the next puzzle takes the focus. It does when the puzzle
  // opens closed, and at the step that closes it, but not at one that only keeps it closed.
  pub var onward_takes_focus = @is_closed
  var was_closed = @is_closed

  pub fn go_to(wanted: End) {
    reached: End = if @is_closed { :bottom } else { wanted }
    if reached == @end { return }
    @end = reached
    @selected_id = none
    @tip = none
  }

  // Every step ends here, once its board is in place. `at` is the end to leave the player at.
  fn finish_step(cause: Cause, take at: End) {
    @tip = none
    if not cause.keeps_pick { @selected_id = none }
    @onward_takes_focus = cause.win_takes_focus and @is_closed and not @was_closed
    @was_closed = @is_closed
    go_to(at)
    if cause.saves_and_sounds {
      saved.record(puzzle, @halves, at)
      sound.announce(@zipper.state())
    }
  }

  fn push_step(take step: Step) { @history.record(replace(edit @latest, step)) }

  // An edit that changes nothing gives Undo nothing to take back, but is otherwise like any other.
  fn edit_to(take next: Board, cause: Cause) {
    if next != @board { push_step(Step { board: next, made_at: @end }) }
    finish_step(cause, @end)
  }

  fn change(change: Change) {
    cause: Cause = if change is :turn(_) | :move(_, _) { :turn_or_move } else { :other_edit }
    edit_to(@board.after(@end, change), cause)
  }

  pub fn undo() {
    made_at = copy @latest.made_at
    if @history.undo(edit @latest) { finish_step(:undo_or_redo, made_at) }
  }

  pub fn redo() {
    if @history.redo(edit @latest) { finish_step(:undo_or_redo, @latest.made_at) }
  }

  // Another tab may be playing this puzzle too. What it does is a step here, which Undo can take
  // back, so that neither tab's chain is saved over the other's unseen.
  task follow_other_tabs {
    restart on saved.progress.halves(puzzle)

    theirs = saved_halves(puzzle)
    if theirs == @halves { return }
    made_at = saved.progress.made_at(puzzle)
    push_step(Step { board: Board(puzzle.segments, theirs), made_at })
    finish_step(:another_tab, @end)
  }

  // A closed zipper takes no more, so that one click too many can't open it again.
  pub fn add(piece: Segment) {
    if not @is_closed { change(:add(piece)) }
  }

  pub fn select(at: Size) {
    id = @board.links[at].id
    go_to(@board.end_of(at))
    @selected_id = if @selected_id == id { none } else { id }
  }

  // Turning and removing act on the selected segment, or else on the one next to the gap.
  pub live target: Size? = if @half.is_empty() {
    none
  } else {
    @selected else (if @end == :bottom { @board.gap - 1 } else { @board.gap })
  }

  pub fn turn() { change(:turn(@target else return)) }

  pub fn remove() { change(:remove(@target else return)) }

  pub fn move(from: Size, to: Size) {
    go_to(@board.end_of(from))
    change(:move(from, to))
  }

  pub live can_mirror = not @is_closed and not @half.is_empty()

  pub fn mirror() {
    if @can_mirror { edit_to(@board.after_mirror(@end), :other_edit) }
  }

  fn take_back_to(count: Size) { change(@board.taking_back(@end, count)) }

  pub fn start_over() { change(:keep(0, 0)) }

  pub fn join() {
    if @offered_join is some(found) { change(:keep(found.first, found.last)) }
  }

  pub fn cut_loop() {
    if @offered_loop is not none { edit_to(@board.after_cut(@end), :other_edit) }
  }

  pub fn unjam() { take_back_to(count_fitting(@halves.seen_from(@end))) }

  pub live hinted_piece = if @tip is some(:go_on(more)) { more.first() } else { none }

  // Asks for a hint, or follows the one that's showing.
  pub fn step_hint() {
    if @hinted_piece is some(piece) {
      add(piece)
    } else if @tip is some(:go_back(count, _)) {
      take_back_to(count)
    } else if not @is_closed {
      @tip = hint.hint_at(puzzle, saved.progress, @halves, @end)
    }
  }
}
