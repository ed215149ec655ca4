// The rules once more, on plain text, for the page to be compared with. It's written from SPEC.md,
// and calls none of the page's code, so that a slip there isn't repeated here.

pub data Tapes { left: Text, right: Text }

// The set and the chain are written as notation.stet describes.
pub fn Tapes.new(set: Str, chain: Str) -> Tapes {
  segments = set.split('.').list()
  var left = "", right = ""
  for code in chain.bytes {
    is_turned = code >= 'a'
    segment = segments[code - (if is_turned { 'a' } else { 'A' })]
    lying: Text = if is_turned { segment.bytes.reversed().utf8_lossy() } else { segment }
    sides = lying.split('-').list()
    left.add(sides[0])
    right.add(sides[1])
  }

  Tapes { left, right }
}

pub fn Tapes.joined(self) -> Int {
  var rows = 0
  while rows < min(@left.size, @right.size) and @left[rows] == @right[rows] { rows += 1 }

  rows
}

pub fn Tapes.is_closed(self) -> Bool { @left == @right and @left != "" }

pub fn Tapes.is_jammed(self) -> Bool {
  not @left.starts_with(@right) and not @right.starts_with(@left)
}

// The teeth that "left" or "right" needs next, if it's behind and nothing has jammed.
pub fn Tapes.needs(self, side: Str) -> Text {
  if side == "left" {
    @right.strip_prefix(@left) else ""
  } else {
    @left.strip_prefix(@right) else ""
  }
}

pub table shape_name(code: u8) -> Str {
  'r'  => "round"
  'd'  => "diamond"
  else => "square"
}

// Every letter that a chain of the set may have.
pub fn letters_of(set: Str) -> List<Text> {
  "AaBbCcDdEe".bytes[..2 * set.split('.').list().size].map(code => "{Char(code)}")
}

expect Tapes("srd-s.r-rdr", "Aab") == Tapes { left: "srdsrdr", right: "sdrsr" }

// How many of the bottom's first and the top's last make the shortest chain that closes.
pub fn meeting(set: Str, bottom: Str, top: Str) -> (Int, Int)? {
  for length in 2..=bottom.size + top.size {
    for first in reverse 1..=bottom.size {
      last = length - first
      if 1 <= last <= top.size
          and Tapes(set, bottom[..first] + top[top.size - last..]).is_closed() {
        return (first, last)
      }
    }
  }

  none
}

// A game, whose chains are texts. `earlier` and `later` are what Undo and Redo bring back.
pub data Game {
  set: Text,
  chain: Text = "",
  selected: Int? = none,
  best: Int? = none,
  earlier: List<Text> = [],
  later: List<Text> = [],
}

pub fn Game.tapes(self) -> Tapes { Tapes(@set, @chain) }

pub fn Game.would_jam(self, letter: Str) -> Bool { Tapes(@set, @chain + letter).is_jammed() }

pub fn Game.change_to(edit self, take chain: Text) {
  @earlier.push(@chain)
  @later.clear()
  @chain = chain
  @selected = none
  if @tapes().is_closed() { @best = min(@chain.size, @best else @chain.size) }
}

pub fn Game.turn(edit self) {
  selected = copy @selected
  at = selected else (@chain.size - 1)
  @change_to("{@chain[..at]}{Char(@chain[at] ^ 32)}{@chain[at + 1..]}")
  @selected = selected
}

pub fn Game.remove(edit self) {
  at = @selected else (@chain.size - 1)
  @change_to(@chain[..at] + @chain[at + 1..])
}

pub fn Game.unjam(edit self) {
  var count = @chain.size
  while Tapes(@set, @chain[..count]).is_jammed() { count -= 1 }

  @change_to(@chain[..count])
}

pub fn Game.undo(edit self) {
  chain = @earlier.pop() else return
  @later.push(replace(edit @chain, chain))
  @selected = none
}

pub fn Game.redo(edit self) {
  chain = @later.pop() else return
  @earlier.push(replace(edit @chain, chain))
  @selected = none
}
