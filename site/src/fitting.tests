// Everything fits, and nothing is covered, from a small phone upward.
import test_tabs { BoundingBox, BrowserTab, css, role, wait }
import ./testing/devices { open_muted_window, windows }
import ./testing/moves { add_chain, add_halves, scroll_to_end, tap_spot }
import ./testing/reading { listed_chain }

with test_tabs

// The browser rounds a share of a row to a fraction of a pixel.
fn is_within(box: BoundingBox, frame: BoundingBox) -> Bool {
  rounding = 0.1
  box.x >= frame.x - rounding
    and box.y >= frame.y - rounding
    and box.x + box.width <= frame.x + frame.width + rounding
    and box.y + box.height <= frame.y + frame.height + rounding
}

test "a small phone shows the whole of Cut and of each tool, held either way" {
  (width, height) = each((320, 568), (568, 320))
  tab = open_muted_window("/?puzzle=hoodie", width, height, has_touch: true)
  add_chain(tab, "babAB")
  scroll_to_end(tab)
  controls = tab.bounding_box(css(".controls"))
  expect is_within(controls, tab.bounding_box(css(".frame")))
  expect is_within(tab.bounding_box(css("p", text: "A loop of 4 segments")), controls)
  for name in ["Cut", "Turn", "Remove", "Undo", "Redo", "Start over"] {
    expect is_within(tab.bounding_box(role(:button, name)), controls)
  }

  tap_spot(tab, tab.bounding_box("Cut"))
  expect listed_chain(tab) == "b"
}

const largest_set = "r-rr.d-dsrs.s-sr.rd-d.dsr-s"

type Sight = long_chain | both_ends | win | whole_tail | shelf | help | workshop | broken_link

fn open_sight(sight: Sight, has_touch: Bool) -> BrowserTab {
  address: Text = match sight {
    :win => "/?puzzle=hoodie"
    :workshop => "/?workshop={largest_set}"
    :broken_link => "/?puzzle=hat"
    else => "/?set={largest_set}"
  }

  tab = open_muted_window(address, 320, 568, has_touch)
  match sight {
    :long_chain => add_chain(tab, "{"A".repeat(20)}a")
    :both_ends => {
      add_halves(tab, "AAaAA CaAaa")
      tab.click("Hint")
      expect ["Join", "Cut", "Unjam"].all(name => tab.is_visible(name))
    }
    :win => add_chain(tab, "BABaBcbaBAbab")
    :whole_tail => {
      add_chain(tab, "A".repeat(20))
      tab.click(css(".more"))
    }
    :shelf => tab.click("Puzzles")
    :help => tab.click("How to play")
    :workshop | :broken_link => {}
  }

  tab
}

test "in any window, by touch or by mouse, no control needs sideways scrolling" {
  set_time_limit(240s)
  tab = open_sight(each(Sight.all), has_touch: each(true, false))
  for (width, height) in windows {
    tab.resize(width, height)
    expect not tab.overflows_horizontally(
      css("html, .bar, main, dialog, .controls, .aids, .tools, :is(.ends, .tools) button")
    )
    for box in tab.bounding_boxes(css("button, a, label")) {
      expect 0.0 <= box.x and box.x + box.width <= F64(width)
    }
  }
}

// None of the first target's matches overlaps any of the second's.
fn expect_apart(tab: BrowserTab, target: Str, other: Str) {
  others = tab.bounding_boxes(other)
  for box in tab.bounding_boxes(target) { expect not others.any(it => it.overlaps(box)) }
}

test "on a phone, the panel leaves the status line whole, and Turn and Remove in view" {
  tab = open_muted_window("/?puzzle=hoodie", 360, 640, has_touch: true)
  tab.tap("Add B")
  tray = tab.bounding_box(css(".tray"))
  tab.tap("Top")
  expect tab.is_visible("Pick a segment to begin.")
    and is_within(tab.bounding_box(css(".tray")), tray)
  expect_apart(tab, css(".panel"), css(".reading"))
  for name in ["Top", "Bottom", "Mirror", "Turn", "Remove"] {
    expect is_within(tab.bounding_box(name), tab.bounding_box(css(".frame")))
  }
}

test "on a phone, a jam at the top and a long hint leave Turn and Remove in view" {
  tab = open_muted_window("/?puzzle=jeans", 360, 640, has_touch: true)
  for name in ["Add B turned", "Top", "Add B", "Hint"] { tab.tap(name) }
  expect tab.is_visible("Jammed at tooth 1 from the top")
  expect tab.is_visible("This chain can never close. There's a way on if you take back 1.")
  for name in ["Turn", "Remove"] {
    expect is_within(tab.bounding_box(name), tab.bounding_box(css(".frame")))
  }
}

test "in a small, wide window, the panel and Join's offer leave the slider and the heading in view" {
  (width, height) = each((600, 520), (683, 625))
  tab = open_muted_window("/?set=r-rr", width, height, has_touch: false)
  add_halves(tab, "AAaAA a")
  wait(2s)
  expect tab.is_visible("Your first 1 meets your last 1")
  expect_apart(tab, css(".panel, .offer"), css(".slider, .heading"))
  expect is_within(tab.bounding_box(css(".slider")), tab.bounding_box(css(".scene")))
  tab.click("Join")
  expect listed_chain(tab) == "Aa" and tab.is_visible("Zipped!")
}

// A hand or the camera can take the slider to any height in the picture, and its pull lies to the
// right at the bottom and to the left at the top.
fn slider_lane(tab: BrowserTab) -> BoundingBox {
  scene = tab.bounding_box(css(".scene"))
  slider = tab.bounding_box(css(".slider"))
  middle = scene.x + scene.width / 2.0
  reach = max(middle - slider.x, slider.x + slider.width - middle)
  BoundingBox { ..scene, x: middle - reach, width: 2.0 * reach }
}

// The picture is at its largest while the tail is short, and is tallest before there's an aim.
test "in any window, the panel and Join's offer cover no slider, heading or status line" {
  set_time_limit(240s)
  (address, halves, end) = each(
    ("/?puzzle=jeans", "", "Bottom"),
    ("/?set=r-rr", "AAaAA a", "Top"),
    ("/?set=r-rr.r-rrr", "AAa b", "Bottom"),
  )
  tab = open_muted_window(address, 320, 568, has_touch: each(true, false))
  tab.set_reduced_motion(true)
  if halves != "" { add_halves(tab, halves) }
  tab.click(end)
  expect tab.is_visible("Join") == (halves != "")
  for (width, height) in windows {
    tab.resize(width, height)
    wait(50ms)
    frame = tab.bounding_box(css(".frame"))
    var taken = tab.bounding_boxes(css(".bar, .heading, .controls")) + [slider_lane(tab)]
    for box in tab.bounding_boxes(css(".panel, .offer")) {
      expect not taken.any(other => other.overlaps(box))
      taken.push(box)
    }

    for box in tab.bounding_boxes(css(".ends :is(button, p)")) { expect is_within(box, frame) }
  }
}
