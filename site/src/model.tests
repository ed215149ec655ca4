// The rules once more, on plain text, for the page to be compared with. It's written from SPEC.md,
// and calls none of the page's code, so that a slip there isn't repeated here.

pub data Tapes { left: Text, right: Text }

// The set and the chain are written as notation.stet describes.
pub fn Tapes.new(set: Str, chain: Str) -> Tapes {
  segments = set.split('.').list()
  var left = "", right = ""
  for code in chain.bytes {
    is_turned = code >= 'a'
    segment = segments[code - (if is_turned { 'a' } else { 'A' })]
    lying: Text = if is_turned { segment.bytes.reversed().utf8_lossy() } else { segment }
    sides = lying.split('-').list()
    left.add(sides[0])
    right.add(sides[1])
  }

  Tapes { left, right }
}

pub fn Tapes.joined(self) -> Int {
  var rows = 0
  while rows < min(@left.size, @right.size) and @left[rows] == @right[rows] { rows += 1 }

  rows
}

pub fn Tapes.is_closed(self) -> Bool { @left == @right and @left != "" }

pub fn Tapes.is_jammed(self) -> Bool {
  not @left.starts_with(@right) and not @right.starts_with(@left)
}

// The teeth that "left" or "right" needs next, if it's behind and nothing has jammed.
pub fn Tapes.needs(self, side: Str) -> Text {
  if side == "left" {
    @right.strip_prefix(@left) else ""
  } else {
    @left.strip_prefix(@right) else ""
  }
}

pub table shape_name(code: u8) -> Str {
  'r'  => "round"
  'd'  => "diamond"
  else => "square"
}

// Every letter that a chain of the set may have.
pub fn letters_of(set: Str) -> List<Text> {
  "AaBbCcDdEe".bytes[..2 * set.split('.').list().size].map(code => "{Char(code)}")
}

expect Tapes("srd-s.r-rdr", "Aab") == Tapes { left: "srdsrdr", right: "sdrsr" }
