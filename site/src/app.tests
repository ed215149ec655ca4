import test_tabs { css, open_tab }

with test_tabs

test "the first puzzle closes with A and then B" {
  tab = open_tab("/")
  expect tab.is_visible("Pick a segment to begin.")
  tab.click("Add A")
  expect tab.is_visible("The right tape needs")
  expect tab.attribute(css("[role=status] [role=img]"), "aria-label") == "round, diamond"
  tab.click("Add B")
  expect tab.is_visible("Zipped! All 4 pairs of teeth match.") and tab.is_disabled("Add A")
}

test "a mismatch jams the slider" {
  tab = open_tab("/")
  tab.click("Add A turned")
  expect tab.is_visible("Jammed at tooth 1")
    and tab.is_visible("A square tooth meets a diamond one.")
}
