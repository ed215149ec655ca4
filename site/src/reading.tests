// Reads the page's drawings back from where their shapes are on the screen.
import test_tabs { BrowserTab, css }

// The shapes inside `selector`, by their first letters, from the bottom up.
pub fn drawn_teeth(tab: BrowserTab, selector: Str) -> Text {
  var found = List<(Int, Text)>()
  for (code, shape) in [("r", "circle"), ("d", "path:not(.glint)"), ("s", "rect")] {
    target = css("{selector} .head > {shape}")
    if tab.count(target) == 0 { continue }
    for box in tab.bounding_boxes(target) {
      found.push(((box.y + box.height / 2.0).to_int_clamped(-100_000, 100_000), code))
    }
  }

  found.sorted().reversed().map(((_, code)) => code).join("")
}

// How many rows up the slider is drawn.
pub fn slider_height(tab: BrowserTab) -> F64 {
  transform = tab.attribute(css(".slider"), "transform") else panic("the slider has no place")
  y = transform.replace("translate(0 ", "").replace(")", "").to_float() else panic("{transform}")
  (y / -38.0 * 100.0).round() / 100.0
}

// The chain in the strip of letters, written as notation.stet describes.
pub fn listed_chain(tab: BrowserTab) -> Text {
  var chain = ""
  for i, letter in tab.texts(css(".links .letter")) {
    is_turned = tab.is_visible("Segment {i + 1}: {letter} turned")
    chain.add(if is_turned { letter.lower_ascii() } else { letter })
  }

  chain
}

// Clicks the tray's buttons for a chain such as "ABa".
pub fn add_chain(tab: BrowserTab, chain: Str) {
  for code in chain.chars {
    letter = "{code}".upper_ascii()
    tab.click(if letter == "{code}" { "Add {letter}" } else { "Add {letter} turned" })
  }
}
