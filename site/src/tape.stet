// One side of the zipper: its cloth, its tape and its teeth.
import ./camera { Camera }
import ./geometry { Opening, stretches, y_of }
import ./segment { Segment, Side }
import ./teeth
import ./zipper { Zipper }

const tape_inner = 12.0
const tape_outer = 62.0
const cloth_outer = 9000.0

// The bare tape, and the cloth that it's sewn to.
pub view Backing(side: Side, opening: Opening, camera: Camera) {
  from = camera.bottom - 1.0
  to = camera.top() + 1.0
  cloth = opening.strip(side, from, to, tape_outer, cloth_outer)

  <polygon class="tape" points={opening.strip(side, from, to, tape_inner, tape_outer)}/>
  <polygon class="cloth" points={cloth}/>
  <polygon fill="url(#twill)" points={cloth}/>
  <polyline class="fold" points={opening.seam(side, from, to, tape_outer + 5.0)}/>
  for inset in [14, 23] {
    <polyline
      class="stitches"
      points={opening.seam(side, from, to, tape_outer + F64(inset))}
      stroke-dashoffset={-y_of(from)}
    />
  }
}

// The cloth that goes across an end of the zipper, and runs on from `height` out of sight.
pub view Hem(height: F64, is_top: Bool) {
  cloth = "M{-cloth_outer} 0H{cloth_outer}V{cloth_outer}H{-cloth_outer}Z"

  <g transform="translate(0 {y_of(height)}) scale(1 {if is_top { -1 } else { 1 }})">
    <path class="cloth" d={cloth}/>
    <path fill="url(#twill)" d={cloth}/>
    for y in [14, 23] {
      <path class="stitches" d="M{-cloth_outer} {y}H{cloth_outer}"/>
    }
  </g>
}

// The segments' own stretches of tape and their teeth, from the one at `first` onward. `pieces`
// count from the half's own stop.
pub view Sewn(
  side: Side,
  pieces: [Segment],
  opening: Opening,
  camera: Camera,
  first: Int = 0,
  selected: Size? = none,
) {
  for at, stretch in stretches(pieces, side) key at {
    if at < first or not camera.shows(stretch.from, stretch.to) { continue }
    piece = pieces[at]
    from = F64(stretch.from) + 0.03
    to = F64(stretch.to) - 0.03
    middle = (from + to) / 2.0

    <g class="sewn {side.name} dye-{piece.label}" class.selected={selected == at}>
      <polygon class="patch" points={opening.strip(side, from, to, tape_inner, tape_outer)}/>
      <teeth.Letter
        label={piece.label}
        is_upside_down={opening.draws_upside_down(piece)}
        x={opening.x_of(side, middle, 45.0)}
        y={y_of(middle)}
      />
      for i, tooth in opening.end.in_order(piece.run(side)) key i {
        (x, y) = opening.tooth_at(side, stretch.from + i)
        <g class="tooth" transform="translate({x} {y})">
          <teeth.Clamped tooth={tooth} side={opening.drawn_on(side)}/>
        </g>
      }
    </g>
  }
}

// The outlines of the teeth that the side that's behind has to be given next.
pub view Wanted(zipper: Zipper, opening: Opening, camera: Camera) {
  :open(behind, tail) = zipper.state() else return

  for i, tooth in tail key i {
    row = zipper.slider + i
    if not camera.shows(row, row + 1) { continue }
    (x, y) = opening.tooth_at(behind, row)
    (ahead_x, _) = opening.tooth_at(behind.other(), row)

    <line class="guide" x1={x * 0.7} y1={y} x2={ahead_x * 0.7} y2={y}/>
    <g class="outline {behind.name}" transform="translate({x} {y})">
      <teeth.Head tooth={tooth} is_wanted/>
    </g>
  }
}

// A mark round the first pair of teeth that disagree.
pub view Jam(zipper: Zipper, opening: Opening) {
  if zipper.state() is not :jammed(_, _) { return }

  (x, y) = opening.tooth_at(:right, zipper.slider)
  reach = x.abs() + 16.0

  <g class="jam" transform="translate(0 {y})">
    <rect x={-reach} y="-16" width={2.0 * reach} height="32" rx="16"/>
    <path d="M-5 -5 5 5M5 -5 -5 5"/>
  </g>
}
