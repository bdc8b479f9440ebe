import test_tabs { css }
import ../helpers { click_times, open_lot }
import ../rules/fixtures { inspected }

with test_tabs

// The lines are at ±2.944, which the chart puts at 165 ∓ 125. The three cuts take the evidence to
// -0.097, 1.289 and 1.191, and the frame is 60 cuts long, so they're 8.2 apart.
test "the chart plots each cut between the lines" {
  tab = open_lot(inspected([5, 5], ".rb"))
  expect tab.attribute(css(".tone-ship line"), "y1") == "40"
  expect tab.attribute(css(".tone-keep line"), "y1") == "290"
  expect tab.attribute(css(".trail"), "points") == "14,165 22.2,169.1 30.4,110.3 38.6,114.4"
  expect tab.attribute(css(".dot.rotten"), "cy") == "110.3"
  expect tab.attribute(css(".dot.bruised"), "cx") == "38.6"
  expect tab.is_visible("3 cut, of at most 90")

  // The dotted line ends at the 46th cut, where the evidence would be -2.996.
  expect tab.attribute(css(".ahead"), "x2") == "391.2"
  expect tab.attribute(css(".ahead"), "y2") == "292.2"
}

test "the outlook comes true" {
  tab = open_lot(inspected([5, 5], ".rb"))
  expect tab.texts(css(".outlook dd")) == ["Keep after 43 more", "Ship after 2 more"]
  click_times(tab, "Sound", 42)
  expect tab.is_visible("Keep after one more potato")
  tab.click("Sound")
  expect tab.is_visible("Keep it in storage")
}

test "a lot that's past the keep line says why it isn't cleared" {
  tab = open_lot(inspected([500, 1], ".".repeat(32)))
  expect tab.is_visible(
    "The keep line is reached, but the lot isn't cleared with 2 parts still to sample."
  )
  expect not tab.is_visible("Keep it in storage")
  click_times(tab, "Sound", 2)
  expect tab.is_visible("Keep it in storage") and tab.is_visible("6 of 6 parts sampled")
}

test "a lot that's past the ship line says why it isn't shipped, and how soon it could end" {
  tab = open_lot(inspected(List.filled(8, 20), ""))
  expect tab.texts(css(".alert, .outlook dd")) == ["Keep after 31 more", "Ship after 10 more"]
  click_times(tab, "Rotten", 3)
  expect tab.texts(css(".alert, .outlook dd")) == [
    "The ship line is reached, but the lot isn't shipped with 7 bins still to sample.",
    "Ship after 7 more",
    "Ship after 7 more",
  ]
  click_times(tab, "Rotten", 6)
  expect tab.has_text(css(".alert"), "with 1 bin still to sample.")
  tab.click("Rotten")
  expect tab.is_visible("Ship it early") and tab.count(css(".alert")) == 0
}

test "past the ship line, a lot with many bins left could still be kept" {
  tab = open_lot(inspected(List.filled(20, 20), "rrr"))
  expect tab.texts(css(".outlook dd")) == ["Keep after 73 more", "Ship after 19 more"]
}

test "the outlook doesn't promise a verdict that needs what's out of reach" {
  (marks, after_rot) = each(("x", "Ship after 5 more"), ("xxx", "Held up after 4 more"))
  tab = open_lot(inspected([20, 20, 20], marks))
  expect tab.texts(css(".outlook dd")) == ["Held up after 31 more", after_rot]
}
