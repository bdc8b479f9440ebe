import test_tabs { css }
import ./helpers { open_lot }
import ./rules/fixtures { inspected }

with test_tabs

test "keys record and undo, and a held key counts once" {
  tab = open_lot(inspected([5], ""))
  for key in ["s", "b", "b", "r", "r", "u", "s"] { tab.press(key) }
  tab.key_down("s")
  tab.key_repeat("s")
  tab.key_up("s")
  expect tab.texts(css(".count")) == ["3", "2", "1"]
}

test "keys record nothing after a verdict" {
  tab = open_lot(inspected([5], "rr"))
  tab.click("Rotten")
  tab.press("s")
  expect tab.texts(css(".count")) == ["0", "0", "3"]
  tab.press("u")
  expect tab.texts(css(".count")) == ["0", "0", "2"]
}

test "keys record nothing in the menu, or on another screen" {
  tab = open_lot(inspected([5], "b"))
  tab.click("Lot options")
  for key in ["s", "r", "escape"] { tab.press(key) }
  tab.click("Report")
  tab.press("s")
  tab.back()
  expect tab.texts(css(".count")) == ["0", "1", "0"]
}
