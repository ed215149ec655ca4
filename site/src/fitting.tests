// Everything fits, and nothing is covered, from a small phone upward.
import test_tabs { BoundingBox, BrowserTab, css, open_tab, role, wait }
import ./testing/boxes {
  expect_clear_of, expect_clear_of_each_other, expect_in_view, is_within, is_within_sideways,
  window_box,
}
import ./testing/devices { open_muted, open_muted_window, windows }
import ./testing/moves { add_chain, add_halves, scroll_to_end, tap_spot }
import ./testing/reading { listed_chain, listed_halves, row_of_teeth }

with test_tabs

const small_phone = window_box(360, 640)

test "the page fits a small phone, with the zipper and all of the segments in view" {
  tab = open_tab(each("/", "/?set=d-rrrr.drdr-drr.drr-rrrr.r-drdd.rr-rrrd"))
  tab.resize(360, 640)
  expect not tab.overflows_horizontally(css("html"))
    and not tab.overflows_horizontally(css(".controls"))
  expect tab.bounding_box(css(".stage")).height >= 190.0
  expect_in_view(tab, [css(".piece")], small_phone)
  tab.click("Workshop")
  expect not tab.overflows_horizontally(css(".workshop"))
}

test "a small phone shows the whole of Cut and of each tool, held either way" {
  (width, height) = each((320, 568), (568, 320))
  tab = open_muted_window("/?puzzle=hoodie", width, height, has_touch: true)
  add_chain(tab, "babAB")
  scroll_to_end(tab)
  controls = tab.bounding_box(css(".controls"))
  expect is_within(controls, tab.bounding_box(css(".frame")))
  expect is_within(tab.bounding_box(css("p", text: "A loop of 4 segments")), controls)
  for name in ["Cut", "Turn", "Remove", "Undo", "Redo", "Start over"] {
    expect is_within(tab.bounding_box(role(:button, name)), controls)
  }

  tap_spot(tab, tab.bounding_box("Cut"))
  expect listed_chain(tab) == "b"
}

const largest_set = "r-rr.d-dsrs.s-sr.rd-d.dsr-s"

type Sight = long_chain | both_ends | win | whole_tail | shelf | help | workshop | broken_link

fn open_sight(sight: Sight, has_touch: Bool) -> BrowserTab {
  address: Text = match sight {
    :win => "/?puzzle=hoodie"
    :workshop => "/?workshop={largest_set}"
    :broken_link => "/?puzzle=hat"
    else => "/?set={largest_set}"
  }

  tab = open_muted_window(address, 320, 568, has_touch)
  match sight {
    :long_chain => add_chain(tab, "{"A".repeat(20)}a")
    :both_ends => {
      add_halves(tab, "AAaAA CaAaa")
      tab.click("Hint")
      expect ["Join", "Cut", "Unjam"].all(name => tab.is_visible(name))
    }
    :win => add_chain(tab, "BABaBcbaBAbab")
    :whole_tail => {
      add_chain(tab, "A".repeat(20))
      tab.click(css(".more"))
    }
    :shelf => tab.click("Puzzles")
    :help => tab.click("How to play")
    :workshop | :broken_link => {}
  }

  tab
}

test "in any window, by touch or by mouse, no control needs sideways scrolling" {
  set_time_limit(240s)
  tab = open_sight(each(Sight.all), has_touch: each(true, false))
  for (width, height) in windows {
    tab.resize(width, height)
    expect not tab.overflows_horizontally(
      css("html, .bar, main, dialog, .controls, .aids, .tools, :is(.ends, .tools) button")
    )
    for box in tab.bounding_boxes(css("button, a, label")) {
      expect is_within_sideways(box, window_box(width, height))
    }
  }
}

test "on a phone, the panel leaves the status line whole, and Turn and Remove in view" {
  tab = open_muted_window("/?puzzle=hoodie", 360, 640, has_touch: true)
  tab.tap("Add B")
  tray = tab.bounding_box(css(".tray"))
  tab.tap("Top")
  expect tab.is_visible("Pick a segment to begin.")
    and is_within(tab.bounding_box(css(".tray")), tray)
  expect_clear_of(tab.bounding_boxes(css(".panel")), tab.bounding_boxes(css(".reading")))
  expect_in_view(tab, ["Top", "Bottom", "Mirror", "Turn", "Remove"], small_phone)
}

test "on a phone, a jam at the top and a long hint leave Turn and Remove in view" {
  tab = open_muted_window("/?puzzle=jeans", 360, 640, has_touch: true)
  for name in ["Add B turned", "Top", "Add B", "Hint"] { tab.tap(name) }
  expect tab.is_visible("Jammed at tooth 1 from the top")
  expect tab.is_visible("This chain can never close. There's a way on if you take back 1.")
  expect_in_view(tab, ["Turn", "Remove"], small_phone)
}

test "in a small, wide window, the panel and Join's offer leave the slider and the heading in view" {
  (width, height) = each((600, 520), (683, 625))
  tab = open_muted_window("/?set=r-rr", width, height, has_touch: false)
  add_halves(tab, "AAaAA a")
  wait(2s)
  expect tab.is_visible("Your first 1 meets your last 1")
  expect_clear_of(
    tab.bounding_boxes(css(".panel, .offer")),
    tab.bounding_boxes(css(".slider, .heading")),
  )
  expect is_within(tab.bounding_box(css(".slider")), tab.bounding_box(css(".scene")))
  tab.click("Join")
  expect listed_chain(tab) == "Aa" and tab.is_visible("Zipped!")
}

// A hand or the camera can take the slider to any height in the picture, and its pull lies to the
// right at the bottom and to the left at the top.
fn slider_lane(tab: BrowserTab) -> BoundingBox {
  scene = tab.bounding_box(css(".scene"))
  slider = tab.bounding_box(css(".slider"))
  middle = scene.x + scene.width / 2.0
  reach = max(middle - slider.x, slider.x + slider.width - middle)
  BoundingBox { ..scene, x: middle - reach, width: 2.0 * reach }
}

// The picture is at its largest while the tail is short, and is tallest before there's an aim.
test "in any window, the panel and Join's offer cover no slider, heading or status line" {
  set_time_limit(240s)
  (address, halves, end) = each(
    ("/?puzzle=jeans", "", "Bottom"),
    ("/?set=r-rr", "AAaAA a", "Top"),
    ("/?set=r-rr.r-rrr", "AAa b", "Bottom"),
  )
  tab = open_muted_window(address, 320, 568, has_touch: each(true, false))
  tab.set_reduced_motion(true)
  if halves != "" { add_halves(tab, halves) }
  tab.click(end)
  expect tab.is_visible("Join") == (halves != "")
  for (width, height) in windows {
    tab.resize(width, height)
    wait(50ms)
    taken = tab.bounding_boxes(css(".bar, .heading, .controls")) + [slider_lane(tab)]
    covers = tab.bounding_boxes(css(".panel, .offer"))
    expect_clear_of(covers, taken)
    expect_clear_of_each_other(covers)
    expect_in_view(tab, [css(".ends :is(button, p)")], tab.bounding_box(css(".frame")))
  }
}

fn expect_room_for_everything(tab: BrowserTab) {
  parts = css(".ends button, .offer p, .reading, .aim, .piece, .loop > *, .tools button")
  expect_in_view(tab, [parts], small_phone)
  expect_clear_of_each_other(tab.bounding_boxes(parts))
  expect not tab.overflows_horizontally(css("html"))
    and not tab.overflows_horizontally(css(".controls"))
}

test "a small phone shows an aim of 120 and Join, along with Turn and Remove" {
  set_time_limit(120s)
  tab = open_tab("/?set=r-rrrr")
  tab.resize(360, 640)
  add_halves(tab, "{"A".repeat(40)} a")
  expect tab.is_visible("To meet the bottom: the right tape needs 120 teeth")
  expect tab.is_visible("Your first 1 meets your last 1") and tab.is_enabled("Join")
  expect_room_for_everything(tab)
  tab.click(css(".aim .more"))
  expect row_of_teeth(tab, "dialog") == "r".repeat(120)
}

test "a small phone has room for a jam at the top, the aim, a long hint and Join at once" {
  tab = open_tab("/?puzzle=hoodie")
  tab.resize(360, 640)
  add_halves(tab, "BABaB Cbab")
  add_chain(tab, "A")
  tab.click("Segment 7: C")
  tab.click("Turn")
  tab.click("Hint")
  expect tab.is_visible("Unjam") and tab.is_visible("Take back") and tab.is_visible("Join")
  expect_room_for_everything(tab)
}

test "a small phone shows Join, Cut, Turn and Remove at once" {
  tab = open_tab("/?set=r-rr")
  tab.resize(360, 640)
  add_halves(tab, "AAaAA a")
  tab.click("Bottom")
  for button in ["Join", "Cut", "Turn", "Remove"] { expect tab.is_visible(button) }
  expect_room_for_everything(tab)
  tab.click("Cut")
  expect listed_halves(tab) == "AAA a"
  tab.press("j")
  expect listed_halves(tab) == "Aa " and tab.is_visible("Zipped!")
}

// The slider, Join and the badge are all in the scene.
test "in any window, the offer of a loop moves and covers nothing" {
  set_time_limit(120s)
  (address, halves) = each(
    ("/?set=r-rr", "AAaAA a"),
    ("/?set=r-rr.d-dd.s-ss.rd-d.ds-s", "{"A".repeat(120)}a"),
    ("/?puzzle=hoodie", "BABaBcbaBAbab"),
  )
  tab = open_muted(address)
  if halves.has(' ') { add_halves(tab, halves) } else { add_chain(tab, halves) }
  tab.click("Bottom")
  for (width, height) in [
    (360, 640), (412, 915), (568, 320), (768, 1024), (844, 390), (1280, 800),
  ] {
    tab.resize(width, height)
    tab.scroll_by(css(".controls"), 0.0, -10000.0)
    offer = tab.bounding_boxes(css(".loop > *"))
    expect offer.size == 2 and offer.all(box => is_within_sideways(box, window_box(width, height)))
    expect_clear_of(offer, tab.bounding_boxes(css(".scene, .ends, .aids, .strip h2, .tools")))

    buttons = tab.bounding_boxes(css(".piece, .tools button"))
    tab.press("x")
    expect not tab.is_visible("Cut") and tab.bounding_boxes(css(".piece, .tools button")) == buttons
    tab.press("ctrl+z")
  }
}
