// Arranges the screen on which a puzzle is played. layout.css lists the layouts.

pub view Layout(children: view(), ...main) {<main class="play" ...>children()</main>}

// This is layout.css's test for a compact window, which code can't read from there. layout.tests
// sees that the two agree.
pub fn is_compact() -> Bool {
  Window.matches_media("(max-width: 52rem), (max-height: 32rem)")
}
