import test_tabs { css, open_tab }

with test_tabs

test "the example shed has a lot with each outcome, and is there after a reload" {
  tab = open_tab("/")
  tab.click("Try an example shed")
  tab.reload()
  expect tab.is_visible("3 of 4 lots finished")
  expect tab.texts(css(".lot .tag")) == ["In progress", "Ship", "Keep", "Undecided"]
  expect tab.texts(css(".lot .note")) == [
    "6 bins · 120 t · 1 rotten in 13 potatoes",
    "4 bins · 72 t · 4 rotten in 21 potatoes",
    "3 bins · 90 t · 0 rotten in 31 potatoes",
    "2 bins · 24 t · 3 rotten in 40 potatoes",
  ]
}
