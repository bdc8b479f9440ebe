import test_tabs { css }
import ../helpers { choose, open_saved, shed_text }
import ../old_saves/sheds { shed_before_dates }
import ../rules/fixtures { inspected }

with test_tabs

const warning = "This lot's bins are too unequal for the stated risks."

test "a saved lot with too light a bin keeps its verdict, with a warning, and can be renamed" {
  tab = open_saved(shed_before_dates, "/?lot=1")
  expect tab.texts(css(".outcome h2, .count")) == ["Keep it in storage", "88", "0", "2"]
  expect tab.texts(css(".alert")) == [warning]

  choose(tab, "Edit lot")
  tab.type("Lot name", "Hill")
  tab.type("Name of bin 1", "Bulk")
  tab.click("Save")
  expect tab.texts(css("h1, .bin:first-child h3")) == ["Hill", "Bulk"]

  tab.click("Report")
  expect tab.texts(css(".verdict:first-of-type :is(h3, .tag, .alert)")) == ["Hill", "Keep", warning]
}

test "a saved lot with too light a bin can be undone, cut and started over" {
  tab = open_saved(shed_before_dates, "/?lot=1")
  tab.click("Undo")
  tab.click("Bruised")
  tab.reload()
  expect tab.texts(css(".count")) == ["87", "1", "2"]
  choose(tab, "Start over")
  tab.click("Erase the cuts")
  expect tab.is_visible(warning)
  tab.click("Sound")
  expect tab.texts(css(".count")) == ["1", "0", "0"]
}

test "only a lot with too light a bin is warned of, whatever its verdict, and on paper too" {
  tab = open_saved(shed_text([inspected([19, 1], "rrrr"), inspected([19.1, 1], "rrrr")]), "/?lot=1")
  expect not tab.is_visible(warning)
  tab.click("Report")
  tab.set_printing(each(false, true))
  expect tab.texts(css(".verdict h3, .verdict .alert")) == ["North", "South", warning]
  expect tab.is_visible(warning)
}
