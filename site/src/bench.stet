// The card on which one segment of a homemade set is designed.
import icons { Icon }
import ./notation
import ./segment { Label, Side, longest_run }
import ./sketch { Sketch, Stitch }
import ./teeth

pub view Card(label: Label, sketch: Sketch, can_remove: Bool, on.change: Sketch, on.remove) {
  // The next segment takes a removed one's card. Its × is made a new button, so that the page drops
  // the rest of a double click. A key's press counts no clicks, and keeps the button and the focus.
  var removals = 0

  fn apply(side: Side, stitch: Stitch) {
    var changed = sketch
    changed.apply(side, stitch)
    on.change(changed)
  }

  letter = notation.letter(label)

  <div
    class="design dye-{label}"
    class.even={sketch.is_even()}
    role="group"
    aria-label="Segment {letter}"
  >
    <h2>{letter}</h2>
    <button
      key={@removals}
      class="plain remove"
      aria-label="Remove {letter}"
      disabled={not can_remove}
      on.click={
        if event.click_count > 0 { @removals += 1 }
        on.remove()
      }
    >
      <Icon name={icons.x}/>
    </button>
    for side in Side.all {
      <Tape
        name="{letter}'s {side.name} tape"
        sketch={sketch}
        side={side}
        on.stitch={apply(side, value)}
      />
    }
    <p>
      if sketch.is_even() {
        "Make one side longer."
      } else {
        "{sketch.left.size} against {sketch.right.size}"
      }
    </p>
  </div>
}

view Tape(name: Str, sketch: Sketch, side: Side, on.stitch: Stitch) {
  run = sketch.run(side)

  <div class="tape {side.name}">
    <div class="run">
      for row, tooth in run key row {
        <button
          class="plain"
          aria-label="Tooth {row + 1} of {name}: {tooth.name}"
          on.click={on.stitch(:reshape(row))}
        >
          <svg viewBox={if side == :left { "-36 -12 48 24" } else { "-12 -12 48 24" }}>
            <rect
              class="patch"
              x={if side == :left { -36 } else { 12 }}
              y="-12"
              width="24"
              height="24"
            />
            <teeth.Clamped tooth={tooth} side={side}/>
          </svg>
        </button>
      }
    </div>
    <button
      class="plain step"
      aria-label="Shorten {name}"
      disabled={run.size == 1}
      on.click={on.stitch(:shorten)}
    >
      <Icon name={icons.minus}/>
    </button>
    <button
      class="plain step"
      aria-label="Lengthen {name}"
      disabled={run.size == longest_run}
      on.click={on.stitch(:lengthen)}
    >
      <Icon name={icons.plus}/>
    </button>
  </div>
}
