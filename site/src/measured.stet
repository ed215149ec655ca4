// A box that reports its size.
import browser

// In pixels.
pub data Dimensions { width: F64, height: F64 }

// `on.measure` is called when the box appears, and whenever its size changes.
pub view Measured(on.measure: Dimensions, children: view(), ...div) {
  fn watch(element: HTMLElement) {
    ResizeObserver(_ => {
      box = element.get_bounding_client_rect()
      on.measure(Dimensions { width: box.width, height: box.height })
    }).observe(element)
  }

  <div on.mount={watch(element)} ...>children()</div>
}
