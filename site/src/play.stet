// The screen on which a puzzle is played.
import icons { Icon }
import widgets/shortcuts
import ./aids { Aids }
import ./commands { Action }
import ./ends { Ends }
import ./frame { Frame }
import ./game { game }
import ./halves { End }
import ./layout { Layout }
import ./notation
import ./puzzle { Garment, Puzzle, advice }
import ./saved
import ./segment { Segment }
import ./stage { Stage }
import ./status { Aim, Status }
import ./strip { Strip }
import ./tray { Tray }
import ./words

// Give it a `key`, since a game is for one puzzle.
pub view Play(puzzle: Puzzle) {
  live playing = game(puzzle)
  live keys = commands.with_pieces(puzzle.pieces)
  var listener = shortcuts.Listener()

  fn run(action: Action) {
    match action {
      :add(piece) => @playing.add(piece)
      :turn => @playing.turn()
      :remove => @playing.remove()
      :switch_ends => @playing.go_to(@playing.end.other())
      :mirror => @playing.mirror()
      :join => @playing.join()
      :cut => @playing.cut_loop()
      :undo => @playing.undo()
      :redo => @playing.redo()
      :hint => @playing.step_hint()
      :help => frame.open_help()
    }
  }

  <title>"{puzzle.title()} · The Uneven Zipper"</title>
  <Frame
    current={puzzle.garment}
    on.keydown={if @listener.press(event, @keys) is some(action) { run(action) }}
  >
    <Table puzzle={puzzle} game={@playing}/>
  </Frame>
}

view Table(puzzle: Puzzle, game: game) {
  var pointed_at: Segment? = none

  <Layout class="cloth-{puzzle.garment?.name else "homemade"}">
    <div class="scene">
      for end in End.all {
        <Stage
          end={end}
          half={game.halves.half(end)}
          is_shown={end == game.end}
          selected={
            if end == game.end { game.selected.map(at => game.board.depth_of(at)) } else { none }
          }
          preview={if game.is_closed { none } else { @pointed_at }}
        />
      }
      if game.is_closed { <Patch puzzle={puzzle} length={game.board.links.size}/> }
    </div>
    <Heading puzzle={puzzle}/>
    <div class="controls">
      <Status zipper={game.zipper} end={game.end}>
        match game.zipper.state() {
          :closed => <Onward next={puzzle.garment?.next()} takes_focus={game.onward_takes_focus}/>
          :jammed(_, _) => <button
            data-tip="Take back the segment that jammed, and any after it"
            on.click={game.unjam()}
          >
            "Unjam"
          </button>
          else => {}
        }
      </Status>
      <Aim halves={game.halves} end={game.end}/>
      <Tray
        segments={puzzle.segments}
        halves={game.halves}
        end={game.end}
        is_closed={game.is_closed}
        hinted={game.hinted_piece}
        on.add={game.add(value)}
        on.point={@pointed_at = value}
      />
      <Aids game={game}/>
      <Strip game={game}/>
    </div>
    <Ends game={game}/>
  </Layout>
}

view Onward(next: Garment?, takes_focus: Bool) {
  if next is some(garment) {
    <a class="button primary" href="?puzzle={garment.name}" autofocus={takes_focus}>
      "Next puzzle" <Icon name={icons.arrow_right}/>
    </a>
  } else {
    <button class="primary" autofocus={takes_focus} on.click={frame.open_shelf()}>
      "More puzzles"
    </button>
  }
}

view Heading(puzzle: Puzzle) {
  <header class="heading">
    <h1>
      if puzzle.garment is some(garment) { <span class="number">"No. {Int(garment) + 1} "</span> }
      {puzzle.title()}
    </h1>
    <p class="record">{words.record(puzzle.verdict, saved.progress.best(puzzle))}</p>
    if puzzle.garment is some(garment) {
      <p class="advice">{advice(garment)}</p>
    } else {
      <p class="advice">
        "This page's address shares the set. "
        <a href="?workshop={notation.write_set(puzzle.segments)}">"Change it in the workshop"</a>
      </p>
    }
  </header>
}

// The badge that's sewn on when the zipper closes.
view Patch(puzzle: Puzzle, length: Size) {
  shortest = saved.progress.shortest_known(puzzle)?.size else length

  <div class="patch" class.perfect={length <= shortest}>
    <span>"Closed with"</span>
    <strong>{length}</strong>
    <span>"segments"</span>
    <small>
      if length <= shortest { "★ Shortest known" } else { "It can be done with {shortest}" }
    </small>
  </div>
}
