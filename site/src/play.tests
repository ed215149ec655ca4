// Plays the page beside the plain model, and reads back all that it says and draws.
import test_tabs { BrowserTab, css, open_tab, wait }
import ./model { Tapes, letters_of, shape_name }
import ./reading { Mark, add_chain, listed_chain, marks, place, shape_in, slider_height }

with test_tabs

// Without sound, a test can stay in the simulated browser.
fn open_quietly(address: Str) -> BrowserTab {
  tab = open_tab(address)
  tab.click("Turn the sound off")
  tab
}

fn expect_status(tab: BrowserTab, tapes: Tapes) {
  row = tapes.joined()
  behind = if tapes.left.size < tapes.right.size { "left" } else { "right" }
  expected: List<Text> = if tapes.is_closed() {
    ["Zipped!", "All {row} pairs of teeth match."]
  } else if tapes.is_jammed() {
    [
      "Jammed at tooth {row + 1}",
      "It's {shape_name(tapes.left[row])} against {shape_name(tapes.right[row])}.",
    ]
  } else if tapes.left == "" {
    ["Pick a segment to begin.", "Teeth are read from the bottom up."]
  } else {
    ["The {behind} tape needs", ""]
  }

  expect tab.texts(css(".reading [role=status] > *")) == expected
  expect tab.is_visible("Unjam") == tapes.is_jammed()
  expect (tab.count(css(".scene > .patch")) == 1) == tapes.is_closed()

  tail = tapes.needs(behind)
  icons = tab.count(css(".reading .teeth > svg"))
  expect List
      .filled_by(icons, at => shape_in(tab, ".reading .teeth > :nth-child({at + 1})"))
      .join("")
    == tail
  if tail != "" {
    expect tab.attribute(css(".reading .teeth"), "aria-label")
      == tail.bytes.map(shape_name).join(", ")
  }
}

// The slider of a closed zipper runs on past the last tooth.
fn slider_stop(tapes: Tapes) -> F64 {
  (F64(tapes.joined() * 100) + (if tapes.is_closed() { 145.0 } else { 0.0 })) / 100.0
}

// Lets the slider climb, and watches that it's never above where it has to stop.
fn expect_climb(tab: BrowserTab, tapes: Tapes) {
  stop = slider_stop(tapes)
  for _ in 0..6 {
    expect 0.0 <= slider_height(tab) <= stop
    wait(400ms)
  }

  expect slider_height(tab) == stop
}

fn marks_of(side: Str, first_row: Int, teeth: Str) -> List<Mark> {
  List.filled_by(teeth.size, at => Mark { side, row: first_row + at, shape: teeth[at..at + 1] })
}

// Only the rows in view are drawn, which are at least this many above the slider.
const rows_in_view = 19

fn expect_picture(tab: BrowserTab, tapes: Tapes) {
  row = tapes.joined()
  tail = ["left", "right"].flat_map(side => marks_of(side, row, tapes.needs(side)))
  outlines = marks(tab, ".stage", ".outline")
  expect min(tail.size, rows_in_view) <= outlines.size <= tail.size
  expect outlines == tail[..outlines.size]

  expect tab.count(css(".jam")) == if tapes.is_jammed() { 1 } else { 0 }
  if tapes.is_jammed() { expect place(tab, ".jam").1 == row }

  for (side, teeth) in [("left", tapes.left), ("right", tapes.right)] {
    var drawn = List<Mark>()
    for at in 1..=tab.count(css(".stage > .sewn.{side}")) {
      drawn.append(marks(tab, ".stage > :nth-child({at} of .sewn.{side})", ".tooth"))
    }

    sewn = marks_of(side, 0, teeth)
    expect drawn.all(mark => sewn.has(mark))
    expect sewn.all(mark => drawn.has(mark) or not (row - 4 <= mark.row < row + rows_in_view))
  }
}

test "each step of each supplied solution is told and drawn truly" {
  set_time_limit(120s)
  garment = each(Garment.all)
  tab = open_quietly("/?puzzle={garment.name}")
  tab.set_frame_rate(20)
  for count in 1..=garment.solution.size {
    add_chain(tab, garment.solution[count - 1..count])
    tapes = Tapes(garment.set, garment.solution[..count])
    expect_status(tab, tapes)
    expect_climb(tab, tapes)
    expect_picture(tab, tapes)
  }
}

test "a tail that's too long for the view is outlined from the slider up, and told in full" {
  set_time_limit(120s)
  set = each("r-rrrr.rrrr-ds", "rrrr-r.ds-rrrr")
  tab = open_quietly("/?set={set}")
  tab.set_frame_rate(20)
  add_chain(tab, "AAAAAAAAAB")
  tapes = Tapes(set, "AAAAAAAAAB")
  expect tapes.needs("left").size + tapes.needs("right").size == 25
  expect_status(tab, tapes)
  expect_climb(tab, tapes)
  expect_picture(tab, tapes)
}
