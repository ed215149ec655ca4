// The picture of the zipper.
import ./geometry { Opening, row_height, y_of }
import ./halves { End }
import ./motion
import ./segment { Segment, Tooth }
import ./tape
import ./teeth
import ./words
import ./zipper { Zipper }

// One half, with its own slider. `selected` counts from the half's own stop, and `preview` is a
// piece to show faintly, where it would go if it were added.
pub view Stage(end: End, half: [Segment], is_shown: Bool, selected: Size?, preview: Segment?) {
  live pieces = end.in_order(half)
  live zipper = end.zipper(half)
  live moving = motion.motion(@zipper, selected.map(at => geometry.extent(@pieces, at)), is_shown)

  if is_shown {
    <Drawing
      end={end}
      pieces={@pieces}
      zipper={@zipper}
      moving={@moving}
      selected={selected}
      preview={preview}
    />
  }
}

view Drawing(
  end: End,
  pieces: [Segment],
  zipper: Zipper,
  moving: motion.motion,
  selected: Size?,
  preview: Segment?,
) {
  opening = Opening { slider: moving.height, end }
  camera = moving.camera
  upward = if end == :top { 1.0 } else { -1.0 }

  // The box is far narrower than any window, so its height alone sets the scale.
  <svg
    class="stage"
    class.turned={end == :top}
    viewBox="-50 {y_of(camera.top())} 100 {camera.span * row_height}"
    role="img"
    aria-label={words.picture_name(zipper, end)}
    on.pointermove={moving.pull(upward * event.dy * camera.span / max(event.height, 1.0))}
    on.pointerup={moving.let_go()}
    on.pointercancel={moving.let_go()}
  >
    <Paints/>
    <rect
      fill="url(#lining)"
      x="-300"
      y={y_of(camera.top())}
      width="600"
      height={camera.span * row_height}
    />
    if pieces.is_empty() and preview is none { <g class="upright"><Tag/></g> }
    for side in opening.sides() {
      <tape.Backing side={side} opening={opening} camera={camera}/>
    }
    <tape.Hem height={-2.1} is_top={false}/>
    <Stop height={-1.45}/>
    <tape.Wanted zipper={zipper} opening={opening} camera={camera}/>
    for side in opening.sides() {
      <tape.Sewn side={side} pieces={pieces} opening={opening} camera={camera} selected={selected}/>
    }
    if preview is some(piece) {
      <g class="preview">
        for side in opening.sides() {
          <tape.Sewn
            side={side}
            pieces={pieces + [piece]}
            first={pieces.size}
            opening={opening}
            camera={camera}
          />
        }
      </g>
    }
    <tape.Jam zipper={zipper} opening={opening}/>
    if zipper.state() is :closed {
      <g class="finish">
        <tape.Hem height={F64(zipper.slider) + motion.overrun + 0.7} is_top/>
        <Stop height={F64(zipper.slider) + motion.overrun + 0.5}/>
      </g>
    }
    <Slider height={opening.slider} on.grab={moving.grab()}/>
  </svg>
}

// A swing tag hangs in the opening until there are teeth to look at.
view Tag() {
  <g class="tag">
    <path class="card" d="M-16 -232H16L40 -206V-104Q40 -98 34 -98H-34Q-40 -98 -40 -104V-206Z"/>
    <circle cy="-219" r="4"/>
    <path class="string" d="M0 -219V-420"/>
    <text class="large" y="-190">"No teeth"</text>
    <text class="large" y="-173">"yet"</text>
    for i, tooth in Tooth.all key i {
      <g transform="translate({(i - 1) * 21} -152) scale(0.8)"><teeth.Head tooth={tooth}/></g>
    }
    <text y="-124">"Pick a segment"</text>
    <text y="-112">"to sew some on."</text>
  </g>
}

// The bar that keeps the slider from running off an end.
view Stop(height: F64) {
  <rect class="metal" fill="url(#brass)" x="-24" y={y_of(height)} width="48" height="17" rx="4"/>
}

// It can be pulled down for fun, and climbs back when it's let go.
view Slider(height: F64, on.grab) {
  <g
    class="slider"
    transform="translate(0 {y_of(height)})"
    on.pointerdown={if event.button == 0 { on.grab() }}
    on.pointermove={}
  >
    <path
      class="metal"
      fill="url(#brass)"
      d="M-30 10Q-31 3 -23 2Q0 -1 23 2Q31 3 30 10Q28 22 20 31L19 47Q19 52 14 52H-14Q-19 52 -19 47L-20 31Q-28 22 -30 10Z"
    />
    <path
      class="metal pull"
      fill="url(#brass)"
      fill-rule="evenodd"
      d="M-10 24Q-10 19 -5 19H5Q10 19 10 24L15 82Q16 97 0 97Q-16 97 -15 82ZM-6 62Q0 56 6 62L8 81Q9 90 0 90Q-9 90 -8 81Z"
    />
    <rect class="metal" fill="url(#brass)" x="-4.5" y="8" width="9" height="26" rx="4.5"/>
  </g>
}

view Paints() {
  <defs>
    <linearGradient id="brass" x1="0" y1="0" x2="1" y2="0.35">
      <stop offset="0" stop-color="#b08b45"/>
      <stop offset="0.35" stop-color="#fbecc0"/>
      <stop offset="0.65" stop-color="#d9b66a"/>
      <stop offset="1" stop-color="#8f6c2c"/>
    </linearGradient>
    <pattern
      id="twill"
      width="5"
      height="5"
      patternUnits="userSpaceOnUse"
      patternTransform="rotate(35)"
    >
      <rect width="2" height="5" fill="#ffffff12"/>
      <rect x="2" width="3" height="2" fill="#00000018"/>
    </pattern>
    <pattern
      id="lining"
      width="22"
      height="22"
      patternUnits="userSpaceOnUse"
      patternTransform="rotate(45)"
    >
      <path d="M0 1H22M1 0V22" stroke="#ffffff0b" stroke-width="1.2"/>
    </pattern>
  </defs>
}
