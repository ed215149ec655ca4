// Room that isn't given back.
import ./measured { Dimensions, Measured }

// It stays as tall as its children have been, for as long as its width is the same. If the end of
// the controls shrank while they were scrolled down to it, all that's above would slide down.
pub view Room(children: view()) {
  var width = 0.0
  var height = 0.0

  fn hold(box: Dimensions) {
    @height = if box.width == @width { max(@height, box.height) } else { box.height }
    @width = box.width
  }

  <div style.min-height="{@height}px"><Measured on.measure={hold(value)}>children()</Measured></div>
}
