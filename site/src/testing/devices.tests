// Opens the page with its sound off, in a plain tab or as a phone or a window of some size would.
import test_tabs { BrowserTab, open_blank_tab, open_tab }

pub fn open_muted(address: Str) -> BrowserTab { muted(open_tab(address)) }

pub fn open_muted_window(address: Str, width: Int, height: Int, has_touch: Bool) -> BrowserTab {
  tab = open_blank_tab()
  if has_touch { tab.add_touch_screen() }
  tab.resize(width, height)
  tab.visit(address)
  muted(tab)
}

fn muted(take tab: BrowserTab) -> BrowserTab {
  tab.click("Turn the sound off")
  tab
}

// Phones both ways up, windows on either side of each change of layout, and some extreme shapes.
pub const windows = [
  (320, 568), (320, 760), (320, 1200), (360, 640), (375, 667), (412, 915), (500, 1400), (568, 320),
  (568, 568), (569, 568), (600, 512), (600, 520), (641, 360), (641, 900), (683, 625), (768, 1024),
  (832, 831), (833, 513), (833, 1200), (844, 390), (880, 520), (970, 768), (1024, 1366),
  (1200, 1440), (1280, 800), (1920, 320), (1680, 2800), (1920, 1080),
]
