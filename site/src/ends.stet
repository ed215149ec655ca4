// The controls for working from both ends, which lie on the cloth beside the zipper.
import ./game { game }
import ./halves { End }

pub view Ends(game: game) {
  <div class="ends">
    <div class="switch" role="group" aria-label="Your end">
      <button aria-pressed={game.end == :top} disabled={game.is_closed} on.click={game.go_to(:top)}>
        "Top"
      </button>
      <button aria-pressed={game.end == :bottom} on.click={game.go_to(:bottom)}>"Bottom"</button>
    </div>
  </div>
}
