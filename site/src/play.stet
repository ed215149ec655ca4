// The screen on which a puzzle is played.
import icons { Icon }
import ./aids { Aids }
import ./game { game }
import ./notation
import ./puzzle { Garment, Puzzle, advice }
import ./saved
import ./segment { Segment }
import ./stage { Stage }
import ./status { Status }
import ./strip { Strip }
import ./tray { Tray }
import ./words

// Give it a `key`, since a game is for one puzzle.
pub view Play(puzzle: Puzzle, on.browse) {
  live playing = game(puzzle)
  var pointed_at: Segment? = none

  <title>"{puzzle.title()} · The Uneven Zipper"</title>
  <main class="play cloth-{puzzle.garment?.name else "homemade"}">
    <div class="scene">
      <Stage
        chain={@playing.chain}
        zipper={@playing.zipper}
        selected={@playing.selected}
        preview={if @playing.is_closed { none } else { @pointed_at }}
      />
      if @playing.is_closed { <Patch puzzle={puzzle} length={@playing.chain.size}/> }
    </div>
    <Heading puzzle={puzzle}/>
    <div class="controls">
      <Status zipper={@playing.zipper}>
        if @playing.is_closed {
          <Onward next={puzzle.garment?.next()} on.browse={on.browse()}/>
        }
      </Status>
      <Tray
        segments={puzzle.segments}
        zipper={@playing.zipper}
        hinted={@playing.hinted_piece}
        on.add={@playing.add(value)}
        on.point={@pointed_at = value}
      />
      <Aids game={@playing}/>
      <Strip game={@playing}/>
    </div>
  </main>
}

view Onward(next: Garment?, on.browse) {
  if next is some(garment) {
    <a class="button primary" href="?puzzle={garment.name}" autofocus>
      "Next puzzle" <Icon name={icons.arrow_right}/>
    </a>
  } else {
    <button class="primary" autofocus on.click={on.browse()}>"More puzzles"</button>
  }
}

view Heading(puzzle: Puzzle) {
  <header class="heading">
    <h1>
      if puzzle.garment is some(garment) { <span class="number">"No. {Int(garment) + 1} "</span> }
      {puzzle.title()}
    </h1>
    <p class="record">{words.record(puzzle.verdict, saved.progress.best(puzzle))}</p>
    if puzzle.garment is some(garment) {
      <p class="advice">{advice(garment)}</p>
    } else {
      <p class="advice">
        "This page's address shares the set. "
        <a href="?workshop={notation.write_set(puzzle.segments)}">"Change it in the workshop"</a>
      </p>
    }
  </header>
}

// The badge that's sewn on when the zipper closes.
view Patch(puzzle: Puzzle, length: Size) {
  shortest = puzzle.solution()?.size else length

  <div class="patch" class.perfect={length <= shortest}>
    <span>"Closed with"</span>
    <strong>{length}</strong>
    <span>"segments"</span>
    <small>
      if length <= shortest { "★ Shortest known" } else { "It can be done with {shortest}" }
    </small>
  </div>
}
