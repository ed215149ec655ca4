import test_tabs { BrowserTab, css, open_tab }
import ./reading { add_chain }

with test_tabs

test "Parka's long tail is counted, and the status line owns up to the teeth that don't fit" {
  tab = open_tab("/?puzzle=parka")
  tab.click("Turn the sound off")
  add_chain(tab, "baabCCbaababaa")
  for (width, height) in [(1280, 800), (360, 640), (1280, 800)] {
    tab.resize(width, height)
    expect not tab.overflows_horizontally(css(".reading .teeth"))
    expect tab.is_visible("The left tape needs 31 teeth")
    expect tab.is_visible("+{31 - tab.count(css(".reading .teeth > svg"))} more")
  }
}
