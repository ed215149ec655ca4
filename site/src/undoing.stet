// The Undo and Redo buttons, which the game and the workshop share.
import icons { Icon }

pub table Direction | label: Str {
  undo              | "Undo"
  redo              | "Redo"
}

// It's `aria-disabled`, since `disabled` would take the focus away when the steps run out. So a
// click still comes then, and its handler has to do nothing.
pub view HistoryButton(direction: Direction, has_step: Bool, ...button) {
  <button
    class="icon"
    aria-label={direction.label}
    data-tip={direction.label}
    aria-disabled={not has_step}
    ...
  >
    <Icon name={if direction == :undo { icons.undo_2 } else { icons.redo_2 }}/>
  </button>
}
