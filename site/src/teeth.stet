// The drawings of teeth and letters that the whole page shares.
import ./geometry { outward }
import ./notation
import ./segment { Label, Side, Tooth }
import ./words

// A tooth's head, centered on the origin.
pub view Head(tooth: Tooth, is_wanted: Bool = false) {
  <g class="head {tooth.name}" class.wanted={is_wanted}>
    match tooth {
      :round => <circle r="9"/>
      :diamond => <path d="M0 -10.5 10.5 0 0 10.5 -10.5 0Z"/>
      :square => <rect x="-8" y="-8" width="16" height="16" rx="1.5"/>
    }
    if not is_wanted { <path class="glint" d="M-4.5 -1.5 -1.5 -4.5"/> }
  </g>
}

// A head, and the stem that clamps it to its tape.
pub view Clamped(tooth: Tooth, side: Side) {
  <g class="stem {tooth.name}" transform="scale({outward(side)} 1)">
    <path d="M4 -3H14L16 -6H24Q27 -6 27 -3V3Q27 6 24 6H16L14 3H4Z"/>
  </g>
  <Head tooth={tooth}/>
}

pub view Letter(label: Label, is_upside_down: Bool, x: F64, y: F64) {
  <text
    class="letter"
    transform="translate({x} {y}) rotate({if is_upside_down { 180 } else { 0 }})"
  >
    {notation.letter(label)}
  </text>
}

// Teeth in a line of text, first to last. Only the first `shown` are drawn, but a screen reader
// gets them all.
pub view Row(teeth: [Tooth], shown: Size, wraps: Bool = false) {
  <span class="teeth" class.wraps={wraps} role="img" aria-label={words.teeth_names(teeth)}>
    for i, tooth in teeth[..shown] key i {
      <svg viewBox="-12 -12 24 24"><Head tooth={tooth}/></svg>
    }
  </span>
}
