import test_tabs { BrowserTab, css, wait }
import ./testing/boxes { is_within }
import ./testing/devices { open_muted }

with test_tabs

// The name that layout.css gives to what's on the screen.
fn layout_seen(tab: BrowserTab) -> Str {
  scene = tab.bounding_box(css(".scene"))
  if tab.bounding_box(css(".controls")).x == scene.x { return "stacked" }
  if is_within(tab.bounding_box(css(".panel")), scene) { return "wide" }
  if not tab.is_visible(css(".advice")) { return "sideways" }
  if has_tray_in_rows(tab) { "small" } else { "tall" }
}

fn has_tray_in_rows(tab: BrowserTab) -> Bool {
  tab.bounding_box("Add A").y == tab.bounding_box("Add A turned").y
}

// A close camera shows 9 rows of an empty zipper, and the other 12. A row is 38 units tall.
fn has_close_camera(tab: BrowserTab) -> Bool {
  (tab.attribute(css(".stage"), "viewBox") else panic("there's no picture")).ends_with(" 342")
}

test "each layout begins where layout.css says, and the camera is close in just the compact ones" {
  tab = open_muted("/?puzzle=jeans")
  tab.set_reduced_motion(true)
  for (width, height, name) in [
    (832, 832, "stacked"), (832, 831, "small"), (833, 833, "tall"), (832, 513, "small"),
    (833, 513, "tall"), (833, 512, "sideways"), (1920, 512, "sideways"), (1920, 513, "wide"),
    (967, 800, "tall"), (969, 800, "wide"), (400, 400, "stacked"), (401, 400, "sideways"),
  ] {
    tab.resize(width, height)
    wait(100ms)
    is_compact_here = name is not "wide" | "tall"
    expect layout_seen(tab) == name
    expect has_tray_in_rows(tab) == is_compact_here and has_close_camera(tab) == is_compact_here
  }
}
