// Says what stopped the slider, and shows the unmatched tail.
import browser
import widgets/dialog
import ./halves { End }
import ./row
import ./segment { Tooth }
import ./teeth
import ./words
import ./zipper { Zipper }

// `children` go at its end, for a button that says what to do next.
pub view Status(zipper: Zipper, end: End, children: view()) {
  var shows_whole_tail = false

  // Another tab can jam or close the zipper under the dialog, which mustn't then come back unasked.
  task put_tail_away {
    run while zipper.state() is not :open(_, _)

    @shows_whole_tail = false
  }

  state = zipper.state()
  headline = words.headline(state, zipper.slider, end)

  <div class="reading" class.jammed={state is :jammed(_, _)} class.closed={state is :closed}>
    <div role="status">
      <strong>{headline}</strong>
      match state {
        :empty if end == :top => <span>"Teeth are read from the top down."</span>
        :empty => <span>"Teeth are read from the bottom up."</span>
        :open(_, tail) => <TailRow tail={tail} on.more={@shows_whole_tail = true}/>
        :jammed(left, right) => <span>"It's {left.name} against {right.name}."</span>
        :closed => <span>"All {zipper.slider} pairs of teeth match."</span>
      }
    </div>
    children()
  </div>
  if @shows_whole_tail and state is :open(_, tail) {
    <WholeTail headline={headline} tail={tail} on.close={@shows_whole_tail = false}/>
  }
}

// As much of the tail as fits on one line, since wrapping would move the buttons below.
view TailRow(tail: [Tooth], on.more) {
  var places: Size? = none

  fn measure(element: HTMLElement) {
    ResizeObserver(_ => {
      box = element.get_bounding_client_rect()
      @places = row.places(box.width, box.height)
    }).observe(element)
  }

  split = row.split(tail.size, @places else tail.size)

  <div class="tail" on.mount={measure(element)}>
    <teeth.Row teeth={tail} shown={split.shown}/>
    if split.hidden > 0 {
      <button
        class="more"
        style.--places={row.control_places}
        aria-haspopup="dialog"
        on.click={on.more()}
      >
        "+{split.hidden} more"
      </button>
    }
  </div>
}

view WholeTail(headline: Str, tail: [Tooth], on.close) {
  <dialog.Dialog class="whole-tail" aria-label="The whole tail" on.close={on.close()}>
    <header>
      <hgroup><h2>{headline}</h2><p>"The first is the one at the slider."</p></hgroup>
      <button on.click={on.close()}>"Close"</button>
    </header>
    <teeth.Row teeth={tail} shown={tail.size} wraps/>
  </dialog.Dialog>
}
