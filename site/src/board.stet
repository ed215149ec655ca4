// The chain that the player is building, and the ways to change it.
import ./halves { End, Halves }
import ./loops { Loop, can_cut }
import ./segment { Segment, both_ways }
import ./tail { is_made_of }
import ./zipper { closes }

// A copy of a segment. Its id stays with it when it's turned or moved.
pub data Link { key id: Int, piece: Segment }

// A position counts through both halves, from the bottom up.
pub type Change =
  | add(Segment)
  | turn(at: Size)
  | remove(at: Size)
  | move(from: Size, to: Size)
  // Keeps this many of the bottom's first segments, and of the top's last.
  | keep(first: Size, last: Size)
  | cut(Loop)

// `segments` is the puzzle's set. The links before `gap` are the bottom half, and the rest the top.
pub type Board {
  segments: List<Segment>,
  pub readonly links: List<Link> = [],
  pub readonly gap: Size = 0,
  next_id: Int = 0,
}
  claim @gap <= @links.size
  // However it's edited, a chain holds only the puzzle's own segments.
  claim every link in @links { both_ways(@segments).has(link.piece) }
  // No two links share an id, so picking out one never picks out another.
  claim every link in @links { link.id < @next_id }
  claim every later in 0..@links.size {
    every earlier in 0..later { @links[earlier].id != @links[later].id }
  }

pub fn Board.new(segments: [Segment], halves: Halves) -> Board {
  claim result.segments == segments and result.halves() == halves

  var board = Board { segments }
  chain = halves.bottom + halves.top
  for at, piece in chain {
    invariant board.segments == segments and board.gap == at and board.chain() == chain[..at]

    board.apply(:bottom, :add(piece))
  }

  board.gap = halves.bottom.size
  board
}

pub fn Board.chain(self) -> List<Segment> {
  claim result.size == @links.size and every at, link in @links { result[at] == link.piece }
  claim is_made_of(both_ways(@segments), result)

  @links.map(link => link.piece)
}

pub fn Board.halves(self) -> Halves {
  claim result.bottom + result.top == @chain() and result.bottom.size == @gap

  chain = @chain()
  Halves { bottom: chain[..@gap], top: chain[@gap..] }
}

pub fn Board.end_of(self, at: Size) -> End {
  if at < @gap { :bottom } else { :top }
}

// How many links lie between this one and its own half's stop.
pub fn Board.depth_of(self, at: Size) -> Size {
  if at < @gap { at } else { @links.size - 1 - at }
}

// The loop that's offered at this end, by its positions on the board.
pub fn Board.loop_at(self, end: End) -> Loop? {
  spec seen = @halves().seen_from(end)
  claim (result is none) == every to in 0..=seen.size {
    every from in 0..to { not can_cut(seen, from, to) }
  }

  claim if result is some(run) {
    loops.find(seen) is some(found)
      and found.size() == run.size()
      and if end == :bottom {
        run.from == found.from and run.to <= @gap
      } else {
        run.to == @links.size - found.from and run.from >= @gap
      }
  }

  found = try loops.find(@halves().seen_from(end))
  if end == :bottom {
    found
  } else {
    Loop { from: @links.size - found.to, to: @links.size - found.from }
  }
}

// The board after a change at one end, and any closing that the change causes.
pub fn Board.after(self, end: End, change: Change) -> Board {
  spec before = @halves()

  // Whatever the change was, it never leaves halves that should have become one.
  claim result.halves().settled(end) == result.halves()

  // So Join, which keeps the parts that meet, makes them the chain.
  claim if change is :keep(first, last)
      and first <= before.bottom.size
      and last <= before.top.size {
    result.halves()
      == Halves {
        bottom: before.bottom[..first],
        top: before.top[before.top.size - last..],
      }.settled(end)
  }

  var next = self
  next.apply(end, change)
  next.settled(end)
}

pub fn Board.after_mirror(self, end: End) -> Board {
  claim result.halves() == @halves().mirrored_from(end).settled(end)

  halves = @halves().mirrored_from(end)
  if halves == @halves() { return @settled(end) }
  Board(@segments, halves).settled(end)
}

// The board without the loop that's offered at this end.
pub fn Board.after_cut(self, end: End) -> Board {
  spec before = @halves()
  claim match @loop_at(end) {
    some(run) => result.links == @links[..run.from] + @links[run.to..]
      and result.halves().half(end).size < before.half(end).size
    none => result == self
  }

  // The player loses nothing: an open half keeps its tail, and a closed zipper stays closed.
  claim loops.read_alike(before.zipper(end).state(), result.halves().zipper(end).state())
  claim result.halves().half(end.other()) == before.half(end.other())

  // Nor does a cut ever make halves that should become one.
  claim if before.settled(end) == before { result.halves().settled(end) == result.halves() }

  run = @loop_at(end) else return self
  var next = self
  next.apply(end, :cut(run))
  spec seen = before.seen_from(end)
  spec found = loops.find(seen) else run
  prove next.chain() == @chain()[..run.from] + @chain()[run.to..]
  prove next.halves().seen_from(end) == seen[..found.from] + seen[found.to..]
  proof loops.cutting_loses_nothing(before, next.halves(), end, found)
  next
}

fn Board.apply(edit self, end: End, change: Change) {
  require change is not :add(piece) or both_ways(@segments).has(piece)
  require change is not :move(from, to) or @end_of(from) == @end_of(to)
  require change is not :cut(run) or run.to <= @gap or run.from >= @gap

  spec before = old @links
  spec gap = old @gap
  claim @segments == old @segments

  // Each change does what its name says, and leaves every other link as it was, in the same order.
  claim match change {
    :add(piece) => @links.size == before.size + 1
      and @links.without(gap) == before
      and @links[gap].piece == piece
    :turn(at) =>
      @links == before.with_item_at(at, Link { ..before[at], piece: before[at].piece.turned() })
    :remove(at) => @links == before[..at] + before[at + 1..]
    :move(from, to) => @links[to] == before[from] and @links.without(to) == before.without(from)
    :keep(first, last) =>
      @links == before[..min(first, gap)] + before[max(before.size - last, gap)..]
    :cut(run) => @links == before[..run.from] + before[run.to..]
  }

  // A new link joins the half at this end, and no other ever crosses the gap.
  claim @gap == match change {
    :add(_) => if end == :bottom { gap + 1 } else { gap }
    :turn(_) | :move(_, _) => gap
    :remove(at) => if at < gap { gap - 1 } else { gap }
    :keep(first, _) => min(first, gap)
    :cut(run) => if run.from < gap { gap - run.size() } else { gap }
  }

  match change {
    :add(piece) => {
      @links.insert(@gap, Link { id: @next_id, piece })
      @next_id += 1
      if end == :bottom { @gap += 1 }
    }
    :turn(at) => @links[at].piece = @links[at].piece.turned()
    :remove(at) => {
      _ = @links.remove(at)
      if at < @gap { @gap -= 1 }
    }
    :move(from, to) => {
      link = @links.remove(from)
      @links.insert(to, link)
    }
    :keep(first, last) => {
      @links.remove_range(min(first, @gap), max(@links.size - last, @gap))
      @gap = min(first, @gap)
    }
    :cut(run) => {
      @links.remove_range(run.from, run.to)
      if run.from < @gap { @gap -= run.size() }
    }
  }
}

// The change that takes the half at this end back to `count` segments, and leaves the other alone.
pub fn Board.taking_back(self, end: End, count: Size) -> Change {
  claim result is :keep(first, last)
    and (if end == :bottom { first } else { last }) == count
    and (if end == :bottom { last } else { first }) == @halves().half(end.other()).size

  if end == :bottom { :keep(count, @links.size - @gap) } else { :keep(@gap, count) }
}

fn Board.settled(take self, end: End) -> Board {
  claim result.segments == @segments and result.halves() == @halves().settled(end)

  var board = self
  if not closes(board.chain()) {
    if not closes(board.halves().half(end)) { return board }
    board.apply(end, board.taking_back(end.other(), 0))
  }

  board.gap = board.links.size
  board
}
