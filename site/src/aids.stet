// The help that a player can ask for: a hint, and dimming the segments that don't fit.
import icons { Icon }
import ./game { game }
import ./hint { Hint }
import ./saved
import ./words

// A hint takes the switch's place, so that the buttons below don't move under the pointer.
pub view Aids(game: game) {
  <div class="aids">
    <button disabled={game.is_closed} on.click={game.step_hint()}>
      <Icon name={icons.lightbulb}/>{button_label(game.tip)}
    </button>
    <p class="tip" aria-live="polite">
      if game.tip is some(tip) { {words.hint_text(tip, game.half.size)} }
    </p>
    if game.tip is none {
      <label>
        <input
          type="checkbox"
          role="switch"
          checked={saved.settings.dims_misfits}
          on.change={saved.set_dims_misfits(checked)}
        />
        "Dim what would jam"
      </label>
    }
  </div>
}

table button_label(tip: Hint?) -> Str {
  some(:go_on(_))      => "Add it"
  some(:go_back(_, _)) => "Take back"
  else                 => "Hint"
}
