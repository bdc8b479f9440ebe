import test_tabs { css, open_tab }
import ../helpers {
  click_times, download_rows, named_place, open_lot, open_saved, saved_text, shed_text,
}
import ../rules/fixtures { inspected }
import ../rules/plan { Plan, usual_plan }

with test_tabs

test "each tap is counted and moves to the next place, and Undo goes back" {
  tab = open_lot(inspected([5, 5], ""))
  expect tab.is_disabled("Undo")
  expect tab.texts(css(".place > *"))
    == ["Take potato 1 from", "Bin 1", "Top layer", "front center"]
  for label in ["Sound", "Bruised", "Sound", "Bruised", "Sound", "Rotten"] { tab.click(label) }
  expect tab.texts(css(".count")) == ["3", "2", "1"]
  expect tab.is_visible("Potato 6 was rotten: Bin 2, bottom layer, back center.")

  tab.reload()
  tab.click("Undo")
  expect tab.texts(css(".count")) == ["3", "2", "0"]
  expect tab.texts(css(".place > *"))
    == ["Take potato 6 from", "Bin 2", "Bottom layer", "back center"]
}

test "a clean lot is kept" {
  tab = open_lot(inspected([5, 5], ".".repeat(30)))
  tab.click("Sound")
  expect tab.is_visible("Keep it in storage") and not tab.is_visible("Allow 20 more")
  expect tab.is_visible(
    "Every part was sampled, and 0 rotten in 31 potatoes points to 3% rot rather than 12%."
  )
}

test "a verdict stops the cutting, and Undo takes it back" {
  tab = open_lot(inspected([5, 5], "."))
  click_times(tab, "Rotten", 3)
  expect tab.is_visible("Ship it early") and tab.is_disabled("Sound")
  expect tab.is_visible("Finding 3 rotten in 4 potatoes points to 12% rot rather than 3%.")
  tab.click("Undo")
  expect not tab.is_visible("Ship it early") and not tab.is_disabled("Sound")
}

test "three rotten potatoes from one bin don't ship seven others unseen" {
  tab = open_lot(inspected(List.filled(8, 20), ""))
  click_times(tab, "Rotten", 3)
  expect not tab.is_visible("Ship it early")
  for number in 2..=8 {
    expect tab.texts(css(".place h2, .layer")) == ["Bin {number}", "Top layer"]
    tab.click("Sound")
    expect tab.has_text(css(".last"), "was sound: Bin {number}, top layer")
  }

  expect tab.is_visible("Ship it early") and tab.count(css(".bin .tag")) == 1
  expect tab.texts(css(".bin:first-child .tag")) == ["Rot cluster"]
  tab.click("Undo")
  expect tab.texts(css(".place h2, .layer")) == ["Bin 8", "Top layer"]
}

test "the limit is reported as undecided, and can be raised" {
  tab = open_lot(inspected([5], ".....", plan: Plan { ..usual_plan, limit: 6 }))
  tab.click("Rotten")
  expect tab.texts(css(".outcome h2")) == ["Undecided"]
  tab.click("Allow 20 more")
  click_times(tab, "Sound", 20)
  expect tab.is_visible(
    "The limit is reached, and 1 rotten in 26 potatoes can't tell 3% rot from 12%."
  )
}

test "the limit can be raised as far as 500, and no further" {
  close_rates = Plan { ..usual_plan, acceptable: 3, unacceptable: 3.1, limit: 498 }
  tab = open_lot(inspected([5], ".".repeat(498), plan: close_rates))
  tab.click("Allow 2 more")
  click_times(tab, "Sound", 2)
  expect tab.texts(css(".outcome h2, .count")) == ["Undecided", "500", "0", "0"]
  expect tab.texts(css(".outcome button")) == ["Inspect again"]
}

test "Next lot leads to one that's unfinished, even if it's earlier in the shed" {
  inspections = [
    inspected([5], "rrr"),
    inspected([5], "."),
    inspected([5], "rr"),
    inspected([5], "rrr"),
  ]
  tab = open_saved(shed_text(inspections), "/?lot=3")
  tab.click("Rotten")
  tab.click("Next lot")
  tab.press("b")
  expect tab.texts(css("h1, .count")) == ["South", "1", "1", "0"]
}

test "two tabs work on the same lot" {
  first = open_lot(inspected([5, 5], ""))
  second = open_tab("/?lot=1")
  first.click("Sound")
  second.click("Rotten")
  first.click("Bruised")
  second.click("Undo")
  for tab in [first, second] { expect tab.texts(css(".count")) == ["1", "0", "1"] }
}

test "a link to a lot that isn't there says so" {
  expect open_tab(each("/?lot=7", "/?edit=7")).is_visible("That lot isn't in this shed")
}

test "the next layer down gives the potato for one that she can't reach" {
  tab = open_lot(inspected([20, 20, 20], ".".repeat(9)))
  expect named_place(tab) == "Bin 1, Top layer"
  tab.click("Can't reach it")
  expect tab.texts(css(".count")) == ["9", "0", "0"]
  expect tab.texts(css(".place > *"))
    == ["Take potato 10 from", "Bin 1", "Middle layer", "front center"]
  tab.click("Sound")
  expect named_place(tab) == "Bin 1, Middle layer" and tab.texts(css(".spot")) == ["back right"]
  for place in ["Bin 1, Bottom layer", "Bin 2, Top layer"] {
    tab.click("Sound")
    expect named_place(tab) == place
  }

  click_times(tab, "Sound", 19)
  expect tab.is_visible("Keep it in storage")
  rows = download_rows(tab)
  expect rows.size == 31 and rows.count(row => row.contains("Bin 1,top")) == 1
  expect [1, 2, 3].map(bin => rows.count(row => row.contains("Bin {bin}"))) == [12, 10, 9]
}

test "a bin with no layer in reach is passed over" {
  tab = open_lot(inspected([20, 20, 20], ".".repeat(9)))
  click_times(tab, "Can't reach it", 3)
  expect named_place(tab) == "Bin 2, Top layer"
  click_times(tab, "Sound", 22)
  expect tab.is_visible("Keep it in storage")
  rows = download_rows(tab)
  expect [1, 2, 3].map(bin => rows.count(row => row.contains("Bin {bin}"))) == [3, 15, 13]
}

test "the last layer in reach can't be marked, and the page says why" {
  reason = "This is the lot's last layer in reach, so it can't be marked."
  tab = open_lot(inspected([20], "..."))
  click_times(tab, "Can't reach it", 2)
  expect not tab.is_visible(reason)
  tab.click("Can't reach it")
  expect tab.is_visible(reason) and named_place(tab) == "Bin 1, Bottom layer"
  tab.click("Sound")
  expect not tab.is_visible(reason) and named_place(tab) == "Bin 1, Bottom layer"
}

test "a mark doesn't date an inspection" {
  tab = open_lot(inspected([20], ""))
  tab.click("Can't reach it")
  expect tab.texts(css(".dates")) == ["Due"] and tab.is_disabled("Undo")
  tab.click("Sound")
  expect tab.is_visible("Dated 1 March 2027")
}

test "a lot that's held up says what it's waiting for, and takes no cut" {
  (inspection, why, parts) = each(
    (inspected([20, 20], "x" + ".".repeat(31)), "isn't kept until every part", ""),
    (inspected([20, 20], "xxx rrr"), "isn't shipped until every bin", ", and 2 more parts"),
    (
      inspected([20, 20], "xx ....", plan: Plan { ..usual_plan, limit: 6 }),
      "The last cuts before the limit",
      ", and 1 more part",
    ),
  )
  tab = open_lot(inspection)
  expect tab.has_text(css(".held-up"), why)
  expect tab.is_visible("Out of reach: Bin 1, top layer{parts}")
  expect tab.is_disabled("Sound") and tab.count(css(".place, .reach, .outcome, .outlook")) == 0
  tab.press("s")
  expect saved_text(tab) == shed_text([inspection])
  tab.click("Report")
  expect tab.texts(css(".unfinished h3")) == ["North"]
}
