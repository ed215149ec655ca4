// Works the page as a player does.
import test_tabs { BoundingBox, BrowserTab, css }

// What the page calls a letter of a chain, such as "A turned" for "a".
pub fn piece_name(code: Str) -> Text {
  letter = code.upper_ascii()
  if letter == code { letter } else { "{letter} turned" }
}

// The key that adds it, such as "shift+a" for "a".
pub fn key_for(code: Str) -> Text {
  if code.lower_ascii() == code { "shift+{code}" } else { code.lower_ascii() }
}

// Clicks the tray's buttons for a chain such as "ABa".
pub fn add_chain(tab: BrowserTab, chain: Str) {
  for code in chain.chars { tab.click("Add {piece_name("{code}")}") }
}

// Builds halves such as "BABa bab", the bottom first, and stays at the top.
pub fn add_halves(tab: BrowserTab, halves: Str) {
  (bottom, top) = halves.cut(' ')
  add_chain(tab, bottom)
  tab.click("Top")
  add_chain(tab, (top else "").bytes.reversed().utf8_lossy())
}

pub fn scroll_to_end(tab: BrowserTab) { tab.scroll_by(css(".controls"), 0.0, 10000.0) }

// Taps whatever is now in the middle of `spot`. Unlike `tap`, it never scrolls to find its target.
pub fn tap_spot(tab: BrowserTab, spot: BoundingBox) {
  tab.finger_down(css(".frame"), spot.x + spot.width / 2.0, spot.y + spot.height / 2.0)
  tab.finger_up()
}
