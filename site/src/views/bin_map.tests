import test_tabs { css, role }
import ../helpers { click_times, named_place, open_lot }
import ../rules/fixtures { inspected }

with test_tabs

test "the map shows each finding in its part, and marks the next part" {
  tab = open_lot(inspected([5, 5], ".br."))
  expect tab.is_visible("4 of 6 parts sampled")
  for label in ["Bin 1, middle: bruised", "Bin 1, bottom: rotten", "Bin 2, top: sound"] {
    expect tab.is_visible(role(:img, label))
  }

  expect tab.count(css(".shelf .potato")) == 4 and tab.count(css(".shelf .rotten")) == 1
  expect tab.count(css(".unsampled")) == 2
  expect tab.attribute(css(".shelf.next"), "aria-label") == "Bin 2, middle: not sampled"
}

test "a cluster is marked on its bin once the lot has a verdict" {
  tab = open_lot(inspected([5, 5], "...bbb ...bbb" + ".".repeat(18)))
  expect tab.count(css(".bin .tag")) == 0
  tab.click("Sound")
  expect tab.count(css(".bin .tag")) == 1
  expect tab.texts(css(".bin:last-child .tag")) == ["Bruise cluster"]
}

test "a mark outlasts a reload and an undo, until its layer is back in reach" {
  tab = open_lot(inspected([20, 20, 20], ".".repeat(11)))
  expect named_place(tab) == "Bin 1, Bottom layer"
  tab.click("Can't reach it")
  expect named_place(tab) == "Bin 1, Top layer"
  tab.reload()
  expect named_place(tab) == "Bin 1, Top layer"

  tab.click("Undo")
  expect tab.texts(css(".count")) == ["10", "0", "0"] and named_place(tab) == "Bin 1, Middle layer"
  expect tab.texts(css(".bin:first-child .mark p")) == ["Bottom is out of reach"]
  expect tab.attribute(css(".out-of-reach"), "aria-label") == "Bin 1, bottom: sound"
  tab.click("Sound")
  expect named_place(tab) == "Bin 1, Top layer"

  tab.click("Back in reach: Bin 1, bottom")
  expect named_place(tab) == "Bin 1, Bottom layer" and tab.count(css(".mark, .out-of-reach")) == 0
  expect tab.texts(css(".count")) == ["11", "0", "0"]
}

test "each mark is brought back by itself" {
  tab = open_lot(inspected([20, 20], "xxx x"))
  tab.click("Back in reach: Bin 1, middle")
  expect tab.texts(css(".bin h3, .mark p"))
    == ["Bin 1", "Top is out of reach", "Bottom is out of reach", "Bin 2", "Top is out of reach"]
  expect named_place(tab) == "Bin 1, Middle layer"
}

test "marks can't change after a verdict, and inspecting again clears them" {
  tab = open_lot(inspected([20, 20, 20], ".".repeat(9)))
  tab.click("Can't reach it")
  expect tab.texts(css(".reach button, .mark button")) == ["Can't reach it", "Back in reach"]
  click_times(tab, "Rotten", 3)
  expect tab.is_visible("Ship it early") and tab.count(css(".reach button, .mark button")) == 0

  tab.click("Inspect again")
  tab.click("Confirm")
  expect tab.count(css(".mark")) == 0 and named_place(tab) == "Bin 1, Top layer"
}

test "a lot that's held up shows no cluster, and goes on once its layer is back" {
  tab = open_lot(inspected([5, 5], "x ...bbb ...bbb" + ".".repeat(19)))
  expect tab.is_visible("Held up") and tab.count(css(".bin .tag")) == 0
  tab.click("Back in reach: Bin 1, top")
  expect named_place(tab) == "Bin 1, Top layer"
  tab.click("Sound")
  expect tab.is_visible("Keep it in storage") and tab.count(css(".bin .tag")) == 1
}
