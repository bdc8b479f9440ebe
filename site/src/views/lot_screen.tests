import test_tabs { css }
import ../helpers { after_filing, download_rows, open_saved, saved_text, shed_text }
import ../rules/fixtures { inspected }
import ../rules/plan { Plan, usual_plan }

with test_tabs

test "a closed lot can only be read, downloaded or deleted" {
  text = after_filing(shed_text([inspected([5], "rrr")]), [:left])
  tab = open_saved(text, each("/?lot=1", "/?edit=1"))
  for key in ["s", "u"] { tab.press(key) }
  expect tab.texts(css("h1, hgroup .tag")) == ["North", "Closed"]
  expect tab.count(css(".bench, input, .toast")) == 0 and saved_text(tab) == text
  expect download_rows(tab).size == 3

  tab.click("Lot options")
  expect tab.texts(css("[role=menuitem]")) == ["Download the cuts", "Delete lot"]
  tab.click("Delete lot")
  tab.click("Delete")
  expect tab.is_visible("Add your first lot")
}

test "a closed lot isn't the next lot, unfinished or in the report" {
  text = after_filing(shed_text([inspected([5], "rrr"), inspected([7], "rrr")]), [:left])
  tab = open_saved(text, "/")
  expect tab.texts(css("hgroup p, .lot .tag"))
    == ["1 of 1 lot finished · 1 lot closed", "Closed", "Ship"]
  tab.click("South")
  tab.click("See the report")
  expect tab.texts(css(".totals dd")) == ["7 t"] and not tab.has_text(css("main"), "North")
}

test "a new lot starts with the last one's rates, even if that's closed" {
  strict = inspected([5], "rrr", plan: Plan { ..usual_plan, acceptable: 1.5 })
  tab = open_saved(after_filing(shed_text([strict]), [:left]), "/")
  expect tab.is_visible("1 lot closed")
  tab.click("Add a lot")
  expect tab.value("Acceptable rot (%)") == "1.5"
}
