// Saved progress, written by hand, so that a slip in the page's own saving isn't repeated here.
import test_tabs { BrowserTab }

pub fn store_progress(tab: BrowserTab, text: Str) { tab.store(:local, "zipper.progress", text) }

// Saves one attempt at a set, as another tab would. The save lacks each part that's left out.
pub fn store_attempt(
  tab: BrowserTab,
  set: Str,
  bottom: Str? = none,
  best: Str? = none,
  top: Str? = none,
) {
  var members = List<Text>()
  for (name, chain) in [("draft", bottom), ("best", best), ("top", top)] {
    if chain is some(text) { members.push("\"{name}\":\"{text}\"") }
  }

  store_progress(tab, "\{\"attempts\":\{\"{set}\":\{{members.join(",")}}}}")
}
