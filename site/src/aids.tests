import test_tabs { css, open_tab }
import ./testing/moves { add_chain }
import ./testing/reading { drawn_teeth, listed_chain }

with test_tabs

test "a hint names the next segment, marks it, and goes when the chain changes" {
  tab = open_tab("/?puzzle=pencils")
  tab.click("Hint")
  expect tab.is_visible("Try B turned. It can close in 3 more.")
  expect tab.texts(css(".hinted")) == ["B turned"]
  tab.click("Add it")
  expect listed_chain(tab) == "b"
    and not tab.has_text(css("main"), "Try")
    and tab.count(css(".hinted")) == 0
  tab.click("Hint")
  tab.click("Undo")
  expect not tab.has_text(css("main"), "Try")
  add_chain(tab, "bA")
  tab.click("Hint")
  expect tab.is_visible("C turned closes it.")
  tab.click("Add it")
  expect tab.is_visible("Zipped!") and tab.is_disabled("Hint")
}

test "a hint at a dead end says how much to take back" {
  tab = open_tab("/")
  add_chain(tab, "bAAA")
  tab.click("Hint")
  expect tab.is_visible("This chain can never close. There's a way on if you take back 3.")
  tab.click("Take back")
  expect listed_chain(tab) == "b"
}

test "the segments that would jam are dimmed, once that's asked for" {
  tab = open_tab("/")
  expect tab.count(css(".misfit")) == 0
  tab.click("Dim what would jam")
  expect tab.texts(css(".misfit")) == ["A turned"]
  add_chain(tab, "A")
  tab.reload()
  expect tab.texts(css(".misfit")) == ["A", "A turned"]
}

test "pointing at a segment previews it without adding it" {
  tab = open_tab("/")
  add_chain(tab, "A")
  expect tab.count(css(".preview")) == 0
  tab.hover("Add B")
  expect drawn_teeth(tab, ".preview .left") == "r" and drawn_teeth(tab, ".preview .right") == "rdr"
  expect listed_chain(tab) == "A"
  tab.hover("Hint")
  expect tab.count(css(".preview")) == 0
}

test "a hint whose search runs out doesn't call the chain a dead end" {
  tab = open_tab("/?puzzle=boot")
  add_chain(tab, "c")
  tab.click("Hint")
  expect tab.is_visible("The search ran out from here. There's a way on if you take back 1.")
}

test "on an undecided set, a hint says that a jammed chain can never close" {
  tab = open_tab("/?set=rd-rdrd")
  add_chain(tab, "AaA")
  tab.click("Hint")
  expect tab.is_visible("Jammed at tooth 3")
  expect tab.texts(css(".tip")) == ["This chain can never close. Whether another can is undecided."]
}
