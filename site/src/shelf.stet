// The dialog that lists the supplied puzzles.
import widgets/dialog
import ./puzzle { Garment }
import ./saved
import ./tray

pub view Shelf(current: Garment?, on.close) {
  closed = Garment.all.count(garment => saved.progress.best(garment.puzzle()) is not none)

  <dialog.Dialog class="shelf" aria-label="Puzzles" on.close={on.close()}>
    <header>
      <h2>"Puzzles " <small>"{closed} of {Garment.all.size} closed"</small></h2>
      <button on.click={on.close()}>"Close"</button>
    </header>
    <div class="swatches">
      for garment in Garment.all {
        <Swatch garment={garment} is_current={garment == current} on.pick={on.close()}/>
      }
    </div>
  </dialog.Dialog>
}

view Swatch(garment: Garment, is_current: Bool, on.pick) {
  puzzle = garment.puzzle()
  shortest = garment.solution.size

  <a
    class="swatch cloth-{garment.name}"
    href="?puzzle={garment.name}"
    aria-current={if is_current { "page" }}
    on.click={on.pick()}
  >
    <strong>"{Int(garment) + 1}. {garment.title}"</strong>
    <span class="pieces">
      for segment in puzzle.segments key segment.label { <tray.Picture piece={segment} rows={4}/> }
    </span>
    match saved.progress.best(puzzle) {
      some(best) => <small class="done">
        "{if best <= shortest { "★" } else { "✓" }} Closed with {best}"
      </small>
      none => <small>"Takes {shortest} segments"</small>
    }
  </a>
}
