import test_tabs { css, open_tab }
import ./testing/devices { open_muted }
import ./testing/moves { add_halves }
import ./testing/reading { listed_chain, listed_halves }

with test_tabs

test "the game can be played from the keyboard" {
  tab = open_tab("/?puzzle=pencils")
  for key in ["shift+b", "a", "d", "b", "backspace", "c"] { tab.press(key) }
  expect listed_chain(tab) == "bAC"
  tab.press("t")
  expect tab.is_visible("Zipped!")
  tab.press("ctrl+z")
  expect listed_chain(tab) == "bAC"
  tab.press("ctrl+shift+z")
  expect listed_chain(tab) == "bAc"
}

test "keys do nothing to an empty chain, and add nothing to a closed one" {
  tab = open_tab("/")
  for key in ["t", "backspace", "ctrl+z", "h", "h", "b", "a", "h"] { tab.press(key) }
  expect listed_chain(tab) == "AB" and tab.is_visible("Hint")
}

test "keys don't reach the game through a dialog, and work again after it" {
  tab = open_tab("/")
  tab.press("?")
  expect tab.has_text(css("dialog"), "Post's correspondence problem")
  tab.press("a")
  tab.press("escape")
  tab.click("Puzzles")
  tab.click("Close")
  tab.press("b")
  expect listed_chain(tab) == "B"
}

test "keys go to the new puzzle after a move to it" {
  tab = open_tab("/")
  for key in ["a", "b", "enter", "c"] { tab.press(key) }
  expect tab.texts(css("h1")) == ["No. 2 Pencil case"] and listed_chain(tab) == "C"
}

test "each of a full set's letters adds its own segment, and with Shift adds it turned" {
  tab = open_muted("/?set=r-dd.d-ss.s-rr.rr-ddd.dd-sss")
  for letter in ["a", "b", "c", "d", "e"] {
    tab.press(letter)
    tab.press("shift+{letter}")
  }

  expect listed_chain(tab) == "AaBbCcDdEe"
}

test "How to play explains both ends, and lists their keys" {
  tab = open_tab("/")
  tab.resize(1280, 800)
  tab.press("?")
  expect tab.texts(css("dialog ul strong"))
    == ["Bottom and Top", "Meet in the middle.", "Join", "Mirror"]
  expect tab.is_visible("Go to the other end") and tab.is_visible("Mirror this half")
}

test "How to play explains loops, and lists the keys for Cut and Join" {
  tab = open_tab("/")
  tab.resize(1280, 800)
  tab.press("?")
  expect tab.has_text(css("dialog"), "A loop is a run of segments")
  expect tab.is_visible("Cut out a loop") and tab.is_visible("Join the halves")
}

test "J joins the halves, and does nothing until they meet" {
  tab = open_tab("/?puzzle=hoodie")
  add_halves(tab, "BABaBa bab")
  tab.press("j")
  expect listed_halves(tab) == "BABaBa bab"
  for key in ["shift+c", "j"] { tab.press(key) }
  expect listed_halves(tab) == "BABaBcbab " and tab.is_visible("Zipped!")
}
