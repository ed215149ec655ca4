// Works the workshop's controls at random, beside a design that's kept as plain text.
import random
import test_tabs { BrowserTab, css, open_tab, wait }
import ./model { shape_name }
import ./testing/devices { open_muted_window }
import ./testing/moves { tap_spot }

with test_tabs

fn design_in(tab: BrowserTab) -> Text { tab.address().replace("/?workshop=", "") }

table next_shape(code: u8) -> Str {
  'r'  => "d"
  'd'  => "s"
  else => "r"
}

type Control = tooth | lengthen | shorten | remove | add | surprise

// Presses one control, and checks that it changes just its own part of the design.
fn use_a_control(tab: BrowserTab, edit rng: random.Rng) {
  var segments =
    design_in(tab).split('.').list().map(text => text.split('-').list().map(run => "{run}"))
  at = rng.below(segments.size)
  side = rng.below(2)
  run = copy segments[at][side]
  letter = "ABCDE"[at..at + 1]
  tape = "{letter}'s {["left", "right"][side]} tape"
  match Control.all[rng.below(Control.all.size)] {
    :tooth => {
      row = rng.below(run.size)
      tab.click("Tooth {row + 1} of {tape}: {shape_name(run[row])}")
      segments[at][side] = "{run[..row]}{next_shape(run[row])}{run[row + 1..]}"
    }
    :lengthen => if run.size < 4 {
      tab.click("Lengthen {tape}")
      segments[at][side] = "{run}r"
    }
    :shorten => if run.size > 1 {
      tab.click("Shorten {tape}")
      segments[at][side] = run[..run.size - 1]
    }
    :remove => if segments.size > 1 {
      tab.click("Remove {letter}")
      _ = segments.remove(at)
    }
    :add => if segments.size < 5 {
      tab.click("Add a segment")
      segments.push(["s", "rd"])
    }
    :surprise => {
      tab.click("Surprise me")
      return
    }
  }

  expect design_in(tab) == segments.map(runs => runs.join("-")).join(".")
}

test "Undo goes back through every design that has been on the bench, and Redo forward again" {
  set_time_limit(120s)
  var rng = random.new(each(0..4))
  tab = open_tab("/?workshop=r-dd")
  tab.click("Lengthen A's right tape")

  // The person's own design is saved, and then they follow a link to someone else's.
  var designs: List<Text> = ["r-ddr", "s-sr.dd-r"]
  tab.visit("/?workshop={designs[1]}")
  for _ in 0..30 {
    use_a_control(tab, edit rng)
    if designs.last() != design_in(tab) { designs.push(design_in(tab)) }

    // Leaving the workshop for a while forgets nothing.
    if rng.below(8) == 0 {
      tab.click("Puzzles")
      tab.click(css(".swatch.cloth-jeans"))
      if rng.below(2) == 0 { tab.back() } else { tab.click("Workshop") }
    }
  }

  for design in reverse designs[..designs.size - 1] {
    tab.click("Undo")
    expect design_in(tab) == design
  }

  expect tab.is_disabled("Undo")
  for design in designs[1..] {
    tab.click("Redo")
    expect design_in(tab) == design
  }

  expect tab.is_disabled("Redo")
}

// Whatever the first press brings under the pointer, the second mustn't reach it.
test "a double press that removes or adds a segment changes nothing else, in any design" {
  set_time_limit(120s)
  (width, height, has_touch) = each((1280, 800, false), (320, 568, true))
  count = each(2..=5)
  segments: List<Text> = ["r-rd", "d-dsrs", "s-sr", "rd-d", "dsr-s"][..count].map(it => "{it}")
  tab = open_muted_window("/?workshop={segments.join(".")}", width, height, has_touch)
  for at in 0..min(count + 1, 5) {
    var expected = copy segments
    if at < count { _ = expected.remove(at) } else { expected.push("s-rd") }
    button: Text = if at < count { "Remove {"ABCDE"[at..at + 1]}" } else { "Add a segment" }
    if has_touch {
      tab.hover(button)
      spot = tab.bounding_box(button)
      for _ in 0..2 { tap_spot(tab, spot) }
    } else {
      tab.double_click(button)
    }

    expect design_in(tab) == expected.join(".")
    wait(1s)
    tab.click("Undo")
    expect design_in(tab) == segments.join(".")
  }
}
