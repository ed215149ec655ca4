// The chain that the player is building, and the ways to change it.
import ./segment { Segment, both_ways }
import ./tail { is_made_of }

// A copy of a segment. Its id stays with it when it's turned or moved.
pub data Link { key id: Int, piece: Segment }

pub type Change =
  | add(Segment)
  | turn(at: Size)
  | remove(at: Size)
  | move(from: Size, to: Size)
  | keep(count: Size)

// `segments` is the puzzle's set.
pub type Board { segments: List<Segment>, pub readonly links: List<Link> = [], next_id: Int = 0 }
  // However it's edited, a chain holds only the puzzle's own segments.
  claim every link in @links { both_ways(@segments).has(link.piece) }
  // No two links share an id, so picking out one never picks out another.
  claim every link in @links { link.id < @next_id }
  claim every later in 0..@links.size {
    every earlier in 0..later { @links[earlier].id != @links[later].id }
  }

pub fn Board.new(segments: [Segment], chain: [Segment]) -> Board {
  claim result.segments == segments and result.chain() == chain

  var board = Board { segments }
  for piece in chain { board.apply(:add(piece)) }

  board
}

pub fn Board.chain(self) -> List<Segment> {
  claim result.size == @links.size and every at, link in @links { result[at] == link.piece }
  claim is_made_of(both_ways(@segments), result)

  @links.map(link => link.piece)
}

pub fn Board.apply(edit self, change: Change) {
  require change is not :add(piece) or both_ways(@segments).has(piece)

  spec before = old @links
  claim @segments == old @segments

  // Each change does what its name says, and leaves every other link as it was, in the same order.
  claim match change {
    :add(piece) => @links.size == before.size + 1
      and @links[..before.size] == before
      and @links[before.size].piece == piece
    :turn(at) =>
      @links == before.with_item_at(at, Link { ..before[at], piece: before[at].piece.turned() })
    :remove(at) => @links == before[..at] + before[at + 1..]
    :move(from, to) => @links[to] == before[from] and @links.without(to) == before.without(from)
    :keep(count) => @links == before[..min(count, before.size)]
  }

  match change {
    :add(piece) => {
      @links.push(Link { id: @next_id, piece })
      @next_id += 1
    }
    :turn(at) => @links[at].piece = @links[at].piece.turned()
    :remove(at) => _ = @links.remove(at)
    :move(from, to) => {
      link = @links.remove(from)
      @links.insert(to, link)
    }
    :keep(count) => @links.truncate(count)
  }
}
