import test_tabs { css, open_tab }
import ../helpers { open_lot }
import ../rules/fixtures { inspected }

with test_tabs

// These figures were worked out by a separate program.
test "the form gives the odds of the usual plan" {
  tab = open_tab("/?show=new")
  expect tab.texts(css(".cases dt, .cases dd")) == [
    "A lot with 3% rot",
    "is kept 85% of the time, shipped 3% and undecided 12%, after about 50 cuts.",
    "A lot with 12% rot",
    "is kept 4% of the time, shipped 89% and undecided 7%, after about 37 cuts.",
  ]

  // The chart runs to 18% in 520 units, and the two rates are marked on it.
  expect tab.attribute(css("figure line:first-of-type"), "x1") == "87"
  expect tab.attribute(css("figure line:last-of-type"), "x1") == "347"

  // Halfway across is 9% rot, where 14.4% are kept and 65.4% are shipped.
  expect (tab.attribute(css("polygon.keep"), "points") else "").contains(" 260,111.3 ")
  expect (tab.attribute(css("polygon.undecided"), "points") else "").contains(" 260,85.1 ")
}

test "with twenty bins, the odds allow for a cut in each before shipping" {
  tab = open_lot(inspected(List.filled(20, 20), ""))
  tab.visit("/?edit=1")
  expect tab.texts(css(".cases dd")) == [
    "is kept 83% of the time, shipped 2% and undecided 15%, after about 66 cuts.",
    "is kept 2% of the time, shipped 89% and undecided 9%, after about 50 cuts.",
  ]
}

test "a limit that could never keep a lot gets a warning" {
  tab = open_tab("/?show=new")
  tab.type("Sample limit (potatoes)", "31")
  expect tab.count(css(".warning")) == 0
  tab.type("Sample limit (potatoes)", "30")
  expect tab.has_text(css(".warning"), "Even a lot with no rot couldn't be kept")
}
