// Opens the page as a phone or a window of some size would, and works it as a hand does.
import test_tabs { BoundingBox, BrowserTab, css, open_blank_tab }

pub fn open_window(address: Str, width: Int, height: Int, has_touch: Bool) -> BrowserTab {
  tab = open_blank_tab()
  if has_touch { tab.add_touch_screen() }
  tab.resize(width, height)
  tab.visit(address)
  tab.click("Turn the sound off")
  tab
}

pub fn scroll_to_end(tab: BrowserTab) { tab.scroll_by(css(".controls"), 0.0, 10000.0) }

// Taps whatever is now in the middle of `spot`. Unlike `tap`, it never scrolls to find its target.
pub fn tap_spot(tab: BrowserTab, spot: BoundingBox) {
  tab.finger_down(css(".frame"), spot.x + spot.width / 2.0, spot.y + spot.height / 2.0)
  tab.finger_up()
}
