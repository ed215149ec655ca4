// The rules once more, on plain text, for the page to be compared with. It's written from SPEC.md
// and the tickets, and calls none of the page's code, so that a slip there isn't repeated here.

pub data Tapes { left: Text, right: Text }

// The set and the chain are written as notation.stet describes.
pub fn Tapes.new(set: Str, chain: Str) -> Tapes {
  segments = set.split('.').list()
  var left = "", right = ""
  for code in chain.bytes {
    is_turned = code >= 'a'
    segment = segments[code - (if is_turned { 'a' } else { 'A' })]
    lying: Text = if is_turned { segment.bytes.reversed().utf8_lossy() } else { segment }
    sides = lying.split('-').list()
    left.add(sides[0])
    right.add(sides[1])
  }

  Tapes { left, right }
}

pub fn Tapes.joined(self) -> Int {
  var rows = 0
  while rows < min(@left.size, @right.size) and @left[rows] == @right[rows] { rows += 1 }

  rows
}

pub fn Tapes.is_closed(self) -> Bool { @left == @right and @left != "" }

pub fn Tapes.is_jammed(self) -> Bool {
  not @left.starts_with(@right) and not @right.starts_with(@left)
}

// The teeth that "left" or "right" needs next, if it's behind and nothing has jammed.
pub fn Tapes.needs(self, side: Str) -> Text {
  if side == "left" {
    @right.strip_prefix(@left) else ""
  } else {
    @left.strip_prefix(@right) else ""
  }
}

pub table shape_name(code: u8) -> Str {
  'r'  => "round"
  'd'  => "diamond"
  else => "square"
}

// Every letter that a chain of the set may have.
pub fn letters_of(set: Str) -> List<Text> {
  "AaBbCcDdEe".bytes[..2 * set.split('.').list().size].map(code => "{Char(code)}")
}

expect Tapes("srd-s.r-rdr", "Aab") == Tapes { left: "srdsrdr", right: "sdrsr" }

// How many of the bottom's first and the top's last make the shortest chain that closes.
pub fn meeting(set: Str, bottom: Str, top: Str) -> (Int, Int)? {
  for length in 2..=bottom.size + top.size {
    for first in reverse 1..=bottom.size {
      last = length - first
      if 1 <= last <= top.size
          and Tapes(set, bottom[..first] + top[top.size - last..]).is_closed() {
        return (first, last)
      }
    }
  }

  none
}

// A step that Undo or Redo can go through, with the halves that doing so brings back.
pub data Memory { bottom: Text, top: Text, was_at_top: Bool }

// A game, whose halves are texts in finished order. `selected` counts through both of them, and
// `stepped_at_top` is where the latest step to be made, undone or redone was made.
pub data Game {
  set: Text,
  bottom: Text = "",
  top: Text = "",
  is_at_top: Bool = false,
  stepped_at_top: Bool = false,
  selected: Int? = none,
  best: Int? = none,
  earlier: List<Memory> = [],
  later: List<Memory> = [],
}

fn backward(text: Str) -> Text { text.bytes.reversed().utf8_lossy() }

fn turned(chain: Str) -> Text { chain.bytes.reversed().map(code => code ^ 32).utf8_lossy() }

// A half's teeth, in the order that its slider comes to them.
fn read_from(set: Str, half: Str, is_top: Bool) -> Tapes {
  tapes = Tapes(set, half)
  if is_top {
    Tapes { left: backward(tapes.left), right: backward(tapes.right) }
  } else {
    tapes
  }
}

// What's left on the two tapes beyond the slider.
fn Tapes.unmatched(self) -> (Text, Text) { (@left[@joined()..], @right[@joined()..]) }

// Where the loop to offer begins and ends in a half, which is written in finished order.
pub fn offered_loop(set: Str, half: Str, is_top: Bool) -> (Int, Int)? {
  unmatched = List.filled_by(half.size + 1, count => {
    part = if is_top { half[half.size - count..] } else { half[..count] }
    read_from(set, part, is_top).unmatched()
  })

  for after in 1..=half.size {
    for before in 0..after {
      if unmatched[before] != unmatched[after] { continue }
      (from, to) = if is_top { (half.size - after, half.size - before) } else { (before, after) }
      rest = half[..from] + half[to..]
      if Tapes(set, rest).is_closed() or not Tapes(set, half).is_closed() { return (from, to) }
    }
  }

  none
}

pub fn Game.half(self) -> Str {
  if @is_at_top { @top } else { @bottom }
}

pub fn Game.tapes(self) -> Tapes { read_from(@set, @half(), @is_at_top) }

pub fn Game.other_tapes(self) -> Tapes {
  read_from(@set, if @is_at_top { @bottom } else { @top }, not @is_at_top)
}

pub fn Game.is_closed(self) -> Bool { Tapes(@set, @bottom).is_closed() }

pub fn Game.with_added(self, letter: Str) -> Text {
  if @is_at_top { "{letter}{@top}" } else { "{@bottom}{letter}" }
}

pub fn Game.would_jam(self, letter: Str) -> Bool {
  read_from(@set, @with_added(letter), @is_at_top).is_jammed()
}

pub fn Game.go_to(edit self, is_top: Bool) {
  if @is_at_top != (is_top and not @is_closed()) {
    @is_at_top = not @is_at_top
    @selected = none
  }
}

// Takes one step, which may be another tab's.
pub fn Game.step_to(edit self, take bottom: Text, take top: Text, was_at_top: Bool) {
  @earlier.push(Memory { bottom: @bottom, top: @top, was_at_top })
  @later.clear()
  @bottom = bottom
  @top = top
  @selected = none
  @stepped_at_top = was_at_top
  if @is_closed() { @best = min(@bottom.size, @best else @bottom.size) }
  @go_to(@is_at_top)
}

pub fn Game.edit_to(edit self, take bottom: Text, take top: Text) {
  for chain in [bottom + top, if @is_at_top { top } else { bottom }] {
    if Tapes(@set, chain).is_closed() { return @step_to(chain, "", @is_at_top) }
  }

  @step_to(bottom, top, @is_at_top)
}

pub fn Game.change_to(edit self, take half: Text) {
  if @is_at_top { @edit_to(@bottom, half) } else { @edit_to(half, @top) }
}

// The place in the player's half that Turn and Remove act on.
fn Game.target(self) -> Int {
  if @is_at_top {
    @selected.map(at => at - @bottom.size) else 0
  } else {
    @selected else (@bottom.size - 1)
  }
}

pub fn Game.turn(edit self) {
  (selected, was_at_top) = (copy @selected, copy @is_at_top)
  (half, at) = (@half(), @target())
  @change_to("{half[..at]}{turned(half[at..at + 1])}{half[at + 1..]}")
  if @is_at_top == was_at_top { @selected = selected }
}

pub fn Game.remove(edit self) {
  (half, at) = (@half(), @target())
  @change_to(half[..at] + half[at + 1..])
}

pub fn Game.unjam(edit self) {
  var half: Text = @half()
  while read_from(@set, half, @is_at_top).is_jammed() {
    half = if @is_at_top { half[1..] } else { half[..half.size - 1] }
  }

  @change_to(half)
}

pub fn Game.mirror(edit self) {
  @selected = none
  if @top == turned(@bottom) { return }
  if @is_at_top { @edit_to(turned(@top), @top) } else { @edit_to(@bottom, turned(@bottom)) }
}

pub fn Game.meeting(self) -> (Int, Int)? { meeting(@set, @bottom, @top) }

// Where the loop to offer begins and ends, counting through both halves.
pub fn Game.offered_loop(self) -> (Int, Int)? {
  (from, to) = try offered_loop(@set, @half(), @is_at_top)
  if @is_at_top { (@bottom.size + from, @bottom.size + to) } else { (from, to) }
}

// This isn't put to the closing rule, since it has to leave the other half alone.
pub fn Game.cut(edit self) {
  (from, to) = offered_loop(@set, @half(), @is_at_top) else return
  rest = @half()[..from] + @half()[to..]
  if @is_at_top { @step_to(@bottom, rest, true) } else { @step_to(rest, @top, false) }
}

// Brings back a memory, and returns the one that would reverse that.
fn Game.recall(edit self, take memory: Memory) -> Memory {
  left_behind = Memory { bottom: @bottom, top: @top, was_at_top: memory.was_at_top }
  @bottom = memory.bottom
  @top = memory.top
  @selected = none
  @stepped_at_top = memory.was_at_top
  @go_to(memory.was_at_top)
  left_behind
}

pub fn Game.undo(edit self) {
  undone = @recall(@earlier.pop() else return)
  @later.push(undone)
}

pub fn Game.redo(edit self) {
  redone = @recall(@later.pop() else return)
  @earlier.push(redone)
}
