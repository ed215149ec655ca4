// Says what stopped the slider, and shows the unmatched tail and the one to aim for.
import widgets/dialog
import ./halves { End, Halves }
import ./measured { Measured }
import ./row
import ./segment { Tooth }
import ./teeth
import ./words
import ./zipper { State, Zipper }

// `children` go at its end, for a button that says what to do next.
pub view Status(zipper: Zipper, end: End, children: view()) {
  state = zipper.state()

  <Line
    class="reading"
    state={state}
    headline={words.headline(state, zipper.slider, end)}
    remark={words.remark(state, zipper.slider, end)}
    order="The first is the one at the slider."
  >
    children()
  </Line>
}

// The tail that would meet the other half.
pub view Aim(halves: Halves, end: End) {
  live aim = halves.aim(end)

  // Once it has appeared it keeps its room, so that Undo doesn't move from under the pointer.
  var has_appeared = false

  task keep_room {
    run while @aim is not :empty

    @has_appeared = true
  }

  if @aim is :empty and not @has_appeared { return }

  <Line
    class="aim"
    class.muted={@aim is :empty}
    state={@aim}
    headline={words.aim_headline(@aim, end.other())}
    order="The first is the one that would be at your slider."
  />
}

// A headline, over a tail or a remark. `order` explains a tail when the whole of it is opened.
view Line(state: State, headline: Str, remark: Str = "", order: Str, children: view(), ...div) {
  var shows_whole_tail = false

  // Another tab can jam or close the zipper under the dialog, which mustn't then come back unasked.
  task put_tail_away {
    run while state is not :open(_, _)

    @shows_whole_tail = false
  }

  <div class.jammed={state is :jammed(_, _)} class.closed={state is :closed} ...>
    <div role="status">
      <strong>{headline}</strong>
      if state is :open(_, tail) {
        <TailRow tail={tail} on.more={@shows_whole_tail = true}/>
      }
      if remark != "" { <span>{remark}</span> }
    </div>
    children()
  </div>
  if @shows_whole_tail and state is :open(_, tail) {
    <WholeTail headline={headline} order={order} tail={tail} on.close={@shows_whole_tail = false}/>
  }
}

// As much of the tail as fits on one line, since wrapping would move the buttons below.
view TailRow(tail: [Tooth], on.more) {
  var places: Size? = none

  split = row.split(tail.size, @places else tail.size)

  <Measured class="tail" on.measure={@places = row.places(value.width, value.height)}>
    <teeth.Row teeth={tail} shown={split.shown}/>
    if split.hidden > 0 {
      <button
        class="more"
        style.--places={row.control_places}
        aria-haspopup="dialog"
        on.click={on.more()}
      >
        "+{split.hidden} more"
      </button>
    }
  </Measured>
}

view WholeTail(headline: Str, order: Str, tail: [Tooth], on.close) {
  <dialog.Dialog class="whole-tail" aria-label="The whole tail" on.close={on.close()}>
    <header>
      <hgroup><h2>{headline}</h2><p>{order}</p></hgroup>
      <button on.click={on.close()}>"Close"</button>
    </header>
    <teeth.Row teeth={tail} shown={tail.size} wraps/>
  </dialog.Dialog>
}
