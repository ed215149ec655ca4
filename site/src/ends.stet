// The controls for working from both ends: the panel, and Join's offer. They lie on the cloth or
// make a bar under the picture, by the layout.
import ./game { game }
import ./words

pub view Ends(game: game) {
  <div class="ends">
    <div class="panel">
      <div class="switch" role="group" aria-label="Your end">
        <button
          aria-pressed={game.end == :top}
          disabled={game.is_closed}
          on.click={game.go_to(:top)}
        >
          "Top"
        </button>
        <button aria-pressed={game.end == :bottom} on.click={game.go_to(:bottom)}>"Bottom"</button>
      </div>
      <button
        class="ghost"
        data-tip="Replace the {game.end.other().name} with this half, turned end for end"
        disabled={not game.can_mirror}
        on.click={game.mirror()}
      >
        "Mirror"
      </button>
    </div>
    <div aria-live="polite">
      if game.offered_join is some(meeting) {
        <div class="offer">
          <p>{words.meeting_text(meeting)}</p>
          <button
            class="primary"
            data-tip="Make them the chain, and drop the rest"
            on.click={game.join()}
          >
            "Join"
          </button>
        </div>
      }
    </div>
  </div>
}
