// The chain that the player is building, and the ways to change it.
import ./segment { Segment }

// A copy of a segment. Its id stays with it when it's turned or moved.
pub data Link { key id: Int, piece: Segment }

pub type Change =
  | add(Segment)
  | turn(at: Size)
  | remove(at: Size)
  | move(from: Size, to: Size)
  | keep(count: Size)

pub type Board { pub readonly links: List<Link> = [], next_id: Int = 0 }

pub fn Board.new(chain: [Segment]) -> Board {
  var board = Board {}
  for piece in chain { board.apply(:add(piece)) }

  board
}

pub fn Board.chain(self) -> List<Segment> { @links.map(link => link.piece) }

pub fn Board.apply(edit self, change: Change) {
  match change {
    :add(piece) => {
      @links.push(Link { id: @next_id, piece })
      @next_id += 1
    }
    :turn(at) => @links[at].piece = @links[at].piece.turned()
    :remove(at) => _ = @links.remove(at)
    :move(from, to) => {
      link = @links.remove(from)
      @links.insert(to, link)
    }
    :keep(count) => @links.truncate(count)
  }
}
