// The puzzle's segments, each both ways up, as buttons that add a copy to the chain.
import ./geometry { outward }
import ./halves { End, Halves }
import ./saved
import ./segment { Segment, Side }
import ./teeth
import ./words

const tooth_spacing = 25.0

// `on.point` gives the piece that a mouse has come to rest on, and none once it leaves or clicks.
pub view Tray(
  segments: [Segment],
  halves: Halves,
  end: End,
  is_closed: Bool,
  hinted: Segment?,
  on.add: Segment,
  on.point: Segment?,
) {
  rows = segments.map(segment => max(segment.left.size, segment.right.size)).max() else 1

  <div class="tray" role="group" aria-label="Segments" style.--count={segments.size}>
    for segment in segments key segment.label {
      for piece in [segment, segment.turned()] key piece.is_turned {
        <button
          class="plain piece"
          class.hinted={piece == hinted}
          class.misfit={saved.settings.dims_misfits and not halves.fits(end, piece)}
          aria-label="Add {words.piece_name(piece)}"
          aria-description={words.describe_piece(piece)}
          disabled={is_closed}
          on.click={
            on.point(none)
            on.add(piece)
          }
          on.pointerenter={if not event.touch { on.point(piece) }}
          on.pointerleave={on.point(none)}
        >
          <Picture piece={piece} rows={rows} end={end}/>
          <small>{words.piece_name(piece)}</small>
        </button>
      }
    }
  </div>
}

// A segment by itself, in a box that's `rows` teeth tall. Its tapes are level at `end`, which is
// where its teeth would be matched from.
pub view Picture(piece: Segment, rows: Int, end: End = :bottom) {
  height = F64(rows) * tooth_spacing + 4.0

  <svg class="dye-{piece.label}" viewBox="-52 {2.0 - height} 104 {height}" aria-hidden="true">
    for side in Side.all {
      length = F64(piece.run(side).size) * tooth_spacing
      lift = if end == :top { F64(rows) * tooth_spacing - length } else { 0.0 }
      <rect
        class="patch"
        x={outward(side) * 38.0 - 13.0}
        y={-length - lift}
        width="26"
        height={length}
        rx="3"
      />
      for i, tooth in piece.run(side) key i {
        <g
          class={side.name}
          transform="translate({outward(side) * 13.0} {-(F64(i) + 0.5) * tooth_spacing - lift})"
        >
          <teeth.Clamped tooth={tooth} side={side}/>
        </g>
      }
    }
  </svg>
}
