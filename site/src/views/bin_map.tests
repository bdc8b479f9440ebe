import test_tabs { css, role }
import ../helpers { open_lot }
import ../rules/example { inspected }

with test_tabs

test "the map shows each finding in its part, and marks the next part" {
  tab = open_lot(inspected([5, 5], ".br."))
  expect tab.is_visible("4 of 6 parts sampled")
  for label in ["Bin 1, middle: bruised", "Bin 1, bottom: rotten", "Bin 2, top: sound"] {
    expect tab.is_visible(role(:img, label))
  }

  expect tab.count(css(".shelf .potato")) == 4 and tab.count(css(".shelf .rotten")) == 1
  expect tab.count(css(".unsampled")) == 2
  expect tab.attribute(css(".shelf.next"), "aria-label") == "Bin 2, middle: not sampled"
}

test "a cluster is marked on its bin once the lot has a verdict" {
  tab = open_lot(inspected([5, 5], "...bbb ...bbb" + ".".repeat(18)))
  expect tab.count(css(".bin .tag")) == 0
  tab.click("Sound")
  expect tab.count(css(".bin .tag")) == 1
  expect tab.texts(css(".bin:last-child .tag")) == ["Bruise cluster"]
}
