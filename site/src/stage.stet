// The picture of the zipper.
import ./camera { Camera }
import ./geometry { Opening, row_height, y_of }
import ./segment { Segment, Side }
import ./tape
import ./zipper { Zipper }

pub view Stage(chain: [Segment], zipper: Zipper) {
  opening = Opening { slider: F64(zipper.slider) }
  camera = Camera.following(opening.slider, zipper.rows())

  // The box is far narrower than any window, so its height alone sets the scale.
  <svg
    class="stage"
    viewBox="-50 {y_of(camera.top())} 100 {camera.span * row_height}"
    role="img"
    aria-label="The zipper, with {zipper.left.size} teeth on the left and {zipper.right.size} on the right"
  >
    <Paints/>
    for side in Side.all {
      <tape.Backing side={side} opening={opening} camera={camera}/>
    }
    <rect class="metal" x="-24" y={y_of(-1.9)} width="48" height="20" rx="4" fill="url(#brass)"/>
    <tape.Wanted zipper={zipper} opening={opening} camera={camera}/>
    for side in Side.all {
      <tape.Sewn side={side} chain={chain} opening={opening} camera={camera}/>
    }
    <tape.Jam zipper={zipper} opening={opening}/>
    <Slider height={opening.slider}/>
  </svg>
}

view Slider(height: F64) {
  <g class="slider" transform="translate(0 {y_of(height)})">
    <path
      class="metal"
      fill="url(#brass)"
      d="M-30 10Q-31 3 -23 2Q0 -1 23 2Q31 3 30 10Q28 22 20 31L19 47Q19 52 14 52H-14Q-19 52 -19 47L-20 31Q-28 22 -30 10Z"
    />
    <path
      class="metal pull"
      fill="url(#brass)"
      fill-rule="evenodd"
      d="M-10 24Q-10 19 -5 19H5Q10 19 10 24L16 88Q17 104 0 104Q-17 104 -16 88ZM-7 64Q0 58 7 64L9 87Q10 97 0 97Q-10 97 -9 87Z"
    />
    <rect class="metal" fill="url(#brass)" x="-4.5" y="8" width="9" height="26" rx="4.5"/>
  </g>
}

view Paints() {
  <defs>
    <linearGradient id="brass" x1="0" y1="0" x2="1" y2="0.35">
      <stop offset="0" stop-color="#b08b45"/>
      <stop offset="0.35" stop-color="#fbecc0"/>
      <stop offset="0.65" stop-color="#d9b66a"/>
      <stop offset="1" stop-color="#8f6c2c"/>
    </linearGradient>
    <pattern
      id="twill"
      width="5"
      height="5"
      patternUnits="userSpaceOnUse"
      patternTransform="rotate(35)"
    >
      <rect width="2" height="5" fill="#ffffff12"/>
      <rect x="2" width="3" height="2" fill="#00000018"/>
    </pattern>
  </defs>
}
