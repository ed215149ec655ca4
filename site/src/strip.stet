// The chain as a row of letters to pick out and reorder, and the buttons that change it.
import icons { Icon }
import extra/sortable { Sortable }
import ./game { game }
import ./halves { End }
import ./notation
import ./room { Room }
import ./undoing { HistoryButton }
import ./words

pub view Strip(game: game) {
  links = game.board.links
  target = game.target.map(at => "segment {at + 1}") else "a segment"

  <section class="strip" aria-label="Your chain">
    <header>
      <h2>"Your chain " <small>{links.size.with_noun("segment", "segments")}</small></h2>
      <LoopOffer game={game}/>
    </header>
    <div class="tools">
      <button
        disabled={game.target is none}
        data-tip="Turn {target} end for end"
        on.click={game.turn()}
      >
        <Icon name={icons.refresh_cw}/>"Turn"
      </button>
      <button disabled={game.target is none} data-tip="Remove {target}" on.click={game.remove()}>
        <Icon name={icons.scissors}/>"Remove"
      </button>
      <HistoryButton
        class="ghost end"
        direction={:undo}
        has_step={game.can_undo}
        on.click={game.undo()}
      />
      <HistoryButton
        class="ghost"
        direction={:redo}
        has_step={game.can_redo}
        on.click={game.redo()}
      />
      <button
        class="ghost icon"
        aria-label="Start over"
        data-tip="Start over"
        disabled={links.is_empty()}
        on.click={game.start_over()}
      >
        <Icon name={icons.trash_2}/>
      </button>
    </div>
    <Room>
      if links.is_empty() {
        <p class="muted">"The segments that you add are listed here."</p>
      }
      <div class="halves">
        <Letters game={game} end={:bottom}/>
        if game.end == :top or not game.halves.top.is_empty() {
          <span class="gap">"gap"</span>
          <Letters game={game} end={:top}/>
        }
      </div>
    </Room>
  </section>
}

view LoopOffer(game: game) {
  <div class="loop" aria-live="polite">
    if game.offered_loop is some(run) {
      <p id="loop">{words.loop_text(run)}</p>
      <button class="primary" data-tip="Take out the marked segments" on.click={game.cut_loop()}>
        "Cut"
      </button>
    }
  </div>
}

// Each half is a list of its own, so a letter can't be dragged across the gap.
view Letters(game: game, end: End) {
  first = if end == :top { game.board.gap } else { 0 }

  <Sortable
    class="links {end.name}"
    items={game.board.links[first..first + game.halves.half(end).size]}
    id={link => link.id}
    name={link => words.piece_name(link.piece)}
    label={if end == :top { "Top half" } else { "Chain" }}
    flow={:across}
    on.move={game.move(first + value.from.index, first + value.to.index)}
  >
    view row(link) {
      at = game.board.links.find_where(other => other.id == link.id) else return
      is_in_loop = game.offered_loop is some(run) and run.has(at)
      <button
        class="plain letter dye-{link.piece.label}"
        class.looped={is_in_loop}
        aria-label="Segment {at + 1}: {words.piece_name(link.piece)}"
        aria-describedby={if is_in_loop { "loop" } else { none }}
        aria-pressed={game.selected == at}
        on.click={game.select(at)}
      >
        <span class.turned={link.piece.is_turned}>{notation.letter(link.piece.label)}</span>
        // Upside down, a B still looks like a B.
        if link.piece.is_turned {
          <small class="turn-mark"><Icon name={icons.rotate_cw}/></small>
        }
      </button>
    }
  </Sortable>
}
