// The keys that play the game.
import widgets/shortcuts { Command, Keys }
import ./notation
import ./segment { Segment }
import ./words

pub type Action =
  | add(Segment)
  | turn
  | remove
  | switch_ends
  | mirror
  | join
  | cut
  | undo
  | redo
  | hint
  | help

const editing: List<Command<Action>> = [
  Command { id: :turn, label: "Turn the last or selected segment", keys: "t" },
  Command { id: :remove, label: "Remove it", keys: "backspace" },
  Command { id: :switch_ends, label: "Go to the other end", keys: "s" },
  Command { id: :mirror, label: "Mirror this half", keys: "m" },
  Command { id: :join, label: "Join the halves", keys: "j" },
  Command { id: :cut, label: "Cut out a loop", keys: "x" },
  Command { id: :undo, label: "Undo", keys: "mod+z" },
  Command { id: :redo, label: "Redo", keys: "mod+shift+z" },
  Command { id: :hint, label: "Ask for a hint, or follow it", keys: "h" },
  Command { id: :help, label: "How to play", keys: "?" },
]

pub fn with_pieces(pieces: [Segment]) -> List<Command<Action>> { pieces.map(adding) + editing }

fn adding(piece: Segment) -> Command<Action> {
  letter = notation.letter(piece.label).lower_ascii()
  keys: Keys = if piece.is_turned { "shift+{letter}" } else { letter }
  Command { id: :add(piece), label: "Add {words.piece_name(piece)}", keys }
}
