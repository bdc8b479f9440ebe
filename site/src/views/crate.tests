import test_tabs { css }
import ../helpers { open_lot }
import ../rules/fixtures { inspected }

test "the drawing picks out the place that the words name" with test_tabs {
  tab = open_lot(inspected([5], "."))
  expect tab.texts(css(".layer, .spot")) == ["Middle layer", "left side"]
  expect tab.attribute(css(".chosen"), "transform") == "translate(0 82)"
  expect tab.attribute(css(".chosen .target"), "transform") == "translate(75 25)"

  tab.click("Sound")
  expect tab.texts(css(".layer, .spot")) == ["Bottom layer", "front right"]
  expect tab.attribute(css(".chosen"), "transform") == "translate(0 164)"
  expect tab.attribute(css(".chosen .target"), "transform") == "translate(174 40)"
}
