// Reads back what the page draws and lists. Nothing here changes it.
import test_tabs { BrowserTab, css }

const shapes = [("r", "circle"), ("d", "path:not(.glint)"), ("s", "rect")]

// The shapes inside `selector`, by their first letters, from the bottom up.
pub fn drawn_teeth(tab: BrowserTab, selector: Str) -> Text {
  var found = List<(Int, Text)>()
  for (code, shape) in shapes {
    target = css("{selector} .head > {shape}")
    if tab.count(target) == 0 { continue }
    for box in tab.bounding_boxes(target) {
      found.push(((box.y + box.height / 2.0).to_int_clamped(-100_000, 100_000), code))
    }
  }

  found.sorted().reversed().map(((_, code)) => code).join("")
}

// A tooth or an outline on the stage. Its side and its row come from where it's seen, after
// any half turn of the picture.
pub data Mark { side: Text, row: Int, shape: Text }

// Reads the children of `parent` that have this class. It needs no layout, so it's much quicker
// than `drawn_teeth`.
pub fn marks(tab: BrowserTab, parent: Str, class: Str) -> List<Mark> {
  is_turned = tab.count(css(".stage.turned")) == 1
  List.filled_by(tab.count(css("{parent} > {class}")), at => {
    selector = "{parent} > :nth-child({at + 1} of {class})"
    (x, row) = place(tab, selector)
    is_on_left = if is_turned { x > 0.0 } else { x < 0.0 }
    Mark { side: if is_on_left { "left" } else { "right" }, row, shape: shape_in(tab, selector) }
  })
}

pub fn shape_in(tab: BrowserTab, selector: Str) -> Text {
  for (code, shape) in shapes {
    if tab.count(css("{selector} .head > {shape}")) == 1 { return code }
  }

  panic("{selector} has no tooth")
}

// The teeth in the row that's inside `parent`, by their first letters.
pub fn row_of_teeth(tab: BrowserTab, parent: Str) -> Text {
  count = tab.count(css("{parent} .teeth > svg"))
  List.filled_by(count, at => shape_in(tab, "{parent} .teeth > :nth-child({at + 1})")).join("")
}

// How many teeth the status line says that it has left out.
pub fn hidden_teeth(tab: BrowserTab) -> Int {
  label = tab.texts(css(".reading .more")).first() else return 0
  label.strip_suffix(" more")?.to_int() else panic("{label} gives no number")
}

// How far to the right of the middle something is drawn, and in which row.
pub fn place(tab: BrowserTab, selector: Str) -> (F64, Int) {
  transform = tab.attribute(css(selector), "transform") else panic("{selector} has no place")
  numbers = transform.replace("translate(", "").replace(")", "").split(' ').list()
  [x, y] = numbers.filter_map(number => number.to_float()) else panic("{transform}")
  (x, (y / -38.0).floor().to_int_clamped(-100_000, 100_000))
}

// How many rows up the slider is drawn.
pub fn slider_height(tab: BrowserTab) -> F64 {
  transform = tab.attribute(css(".slider"), "transform") else panic("the slider has no place")
  y = transform.replace("translate(0 ", "").replace(")", "").to_float() else panic("{transform}")
  (y / -38.0 * 100.0).round() / 100.0
}

// The chain in the strip of letters, written as notation.stet describes.
pub fn listed_chain(tab: BrowserTab) -> Text {
  var chain = ""
  for i, letter in tab.texts(css(".links .letter")) {
    is_turned = tab.is_visible("Segment {i + 1}: {letter} turned")
    chain.add(if is_turned { letter.lower_ascii() } else { letter })
  }

  chain
}

// The same, with a space where the gap comes, as in "BABa bab".
pub fn listed_halves(tab: BrowserTab) -> Text {
  chain = listed_chain(tab)
  gap = tab.count(css(".links.bottom .letter"))
  "{chain[..gap]} {chain[gap..]}"
}

// The numbers of the letters that are marked as a loop, counting through both halves from 1.
pub fn marked_letters(tab: BrowserTab) -> List<Int> {
  List
    .filled_by(tab.count(css(".links .letter")), at => Int(at) + 1)
    .filter(number => tab.count(css(".looped[aria-label^='Segment {number}:']")) == 1)
}

// "Bottom" or "Top".
pub fn chosen_end(tab: BrowserTab) -> Text {
  tab.texts(css(".switch [aria-pressed=true]")).join(" and ")
}
