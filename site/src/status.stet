// Says what stopped the slider, and shows the unmatched tail.
import ./teeth
import ./words
import ./zipper { Zipper }

// `children` go at its end, for a button that says what to do next.
pub view Status(zipper: Zipper, children: view()) {
  state = zipper.state()

  <div class="reading" class.jammed={state is :jammed(_, _)} class.closed={state is :closed}>
    <div role="status">
      <strong>{words.headline(state, zipper.slider)}</strong>
      match state {
        :empty => <span>"Teeth are read from the bottom up."</span>
        :open(_, tail) => <teeth.Row teeth={tail}/>
        :jammed(left, right) => <span>"It's {left.name} against {right.name}."</span>
        :closed => <span>"All {zipper.slider} pairs of teeth match."</span>
      }
    </div>
    children()
  </div>
}
