import random
import test_tabs { BrowserTab, css, open_tab, wait }
import ../helpers {
  after_filing, choose_fates, click_times, open_example, open_lot, open_saved, open_wet_corner,
  save_elsewhere, shed_text,
}
import ../old_saves/sheds { shed_before_dates }
import ../rules/clusters { cluster_in }
import ../rules/fixtures { inspected }
import ../rules/plan { Plan, usual_plan }

with test_tabs

fn order_lines(tab: BrowserTab) -> List<Text> {
  tab.texts(css("tbody td")).filter(text => text != "").chunks(6).map(row => row.join(" | "))
}

// By hand, the chances are C(6,4) / C(21,4) = 15 / 5,985, and (252 × 21 + 210) / C(31,6).
test "the report gives the example's totals, verdicts and clusters" {
  tab = open_example()
  tab.click("Report")
  expect tab.is_visible("Based on 92 potatoes")
  expect tab.has_text(
    css(".warning"),
    "not in the totals or the shipping order: Long Acre Maris Piper.",
  )
  expect tab.texts(css(".totals dt, .totals dd"))
    == ["Ship now", "72 t", "Watch", "24 t", "Hold", "90 t"]
  expect tab.texts(css(".verdict h3, .verdict .tag")) == [
    "Wet Corner King Edward",
    "Ship",
    "Stony Field Desiree",
    "Keep",
    "Church Piece Charlotte",
    "Undecided",
  ]
  expect tab.texts(css(".cluster h3"))
    == ["Bin 9, Wet Corner King Edward", "Bin 12, Stony Field Desiree"]
  expect tab.texts(css(".cluster p")) == [
    "4 of 6 were rotten, against 0 of 15 in the rest of the lot. "
      + "Luck alone would do that to this bin about 1 time in 399.",
    "5 of 10 were bruised, against 1 of 21 in the rest of the lot. "
      + "Luck alone would do that to this bin about 1 time in 134.",
  ]
  expect tab.texts(css("tbody strong")).join(", ")
    == "1. Bin 9, 2. Bin 8, 3. Bin 7, 4. Bin 10, 5. Bin 14, 6. Bin 15, 7. Bin 12, 8. Bin 11, 9. Bin 13"
}

test "each line of the order has its own bin's figures" {
  tab = open_lot(inspected([6, 5.5, 5], "... rbr .b. ... r"))
  tab.click("Report")
  expect order_lines(tab) == [
    "1. Bin 2 | Ship now | North | 5.5 t | 3 rotten, 1 bruised of 4 | Too much rot in the lot; rot cluster here",
    "2. Bin 3 | Ship now | North | 5 t | 1 bruised of 3 | Too much rot in the lot",
    "3. Bin 1 | Ship now | North | 6 t | 6 sound of 6 | Too much rot in the lot",
  ]
}

test "only a kept lot is called cleared, and a rot cluster is pulled early from any lot that stays" {
  kept = inspected([100, 10], ".".repeat(15) + "rr" + ".".repeat(44))
  undecided =
    inspected([5, 5, 5], "bbb ... ... ... ... rrr", plan: Plan { ..usual_plan, limit: 18 })
  (shipped, unfinished) = (inspected([7, 2], "rrr."), inspected([9], "rr"))
  tab = open_saved(shed_text([kept, undecided, shipped, unfinished]), "/?show=report")
  expect order_lines(tab) == [
    "1. Bin 1 | Ship now | East | 7 t | 3 rotten of 3 | Too much rot in the lot",
    "2. Bin 2 | Ship now | East | 2 t | 1 sound of 1 | Too much rot in the lot",
    "3. Bin 3 | Pull early | South | 5 t | 3 rotten of 6 | Lot not cleared; rot cluster here",
    "4. Bin 2 | Pull early | North | 10 t | 2 rotten of 6 | Lot cleared; rot cluster here",
    "5. Bin 1 | Watch | South | 5 t | 3 bruised of 6 | Lot not cleared; bruise cluster here",
    "6. Bin 2 | Watch | South | 5 t | 6 sound of 6 | Lot not cleared",
    "7. Bin 1 | Hold | North | 100 t | 55 sound of 55 | Lot cleared",
  ]
  expect tab.texts(css(".totals dt, .totals dd"))
    == ["Ship now", "9 t", "Pull early", "15 t", "Watch", "10 t", "Hold", "100 t"]
}

test "a lot with one bad bin in twenty is kept, and that bin is pulled early" {
  set_time_limit(120s)
  tab = open_lot(inspected(List.filled(20, 20), "rrr" + ".".repeat(13)))
  click_times(tab, "Sound", 60)
  expect tab.is_visible("Keep it in storage") and tab.is_visible("76 cut, of at most 90")
  tab.click("Report")
  expect tab.texts(css("tbody strong"))[0] == "1. Bin 1"
  expect tab.texts(css("tbody .tag")).join(", ") == "Pull early" + ", Hold".repeat(19)
}

test "a saved lot that was shipped with bins unsampled is unfinished, and has its cuts" {
  tab = open_saved(shed_before_dates, "/?lot=2")
  expect tab.texts(css(".outcome, .place h2, .layer, .count"))
    == ["Bin 2", "Top layer", "0", "0", "3"]
  tab.click("Report")
  expect tab.has_text(css("main"), "not in the totals or the shipping order: Corner.")
  expect order_lines(tab).size == 30 and not tab.has_text(css("tbody"), "Corner")
}

test "an undo takes a lot back out of the report" {
  tab = open_lot(inspected([5, 5], "rrr."))
  tab.click("See the report")
  expect tab.is_visible("1 sound of 1")
  expect tab.is_visible("Too few were cut to compare the bins of North.")
  tab.back()
  tab.click("Undo")
  tab.click("Report")
  expect tab.is_visible("The report fills in as each lot reaches its verdict.")
}

test "the shipping order fits a tablet, and a sheet of paper" {
  tab = open_example()
  tab.click("Report")
  tab.resize(720, 1000)
  tab.set_printing(each(false, true))
  box = tab.bounding_box(css("table"))
  expect box.x + box.width < 720.0
}

test "the report lists every unfinished lot with its last inspection, outside the figures" {
  tab = open_wet_corner()
  choose_fates(tab, [("Bin 9", "Split off")], new_name: "Wet Nine")
  tab.click("Confirm")
  tab.click("Report")
  tab.set_printing(each(false, true))
  expect tab.is_visible("Based on 71 potatoes")
  expect tab.texts(css(".warning"))[0].starts_with(
    "Not finished, and so not in the totals or the shipping order: "
      + "Long Acre Maris Piper, Wet Corner King Edward"
  )
  expect tab.texts(css(".unfinished :is(h3, p)")) == [
    "Long Acre Maris Piper",
    "1 rotten in 13 potatoes",
    "Dated 1 March 2027",
    "Wet Corner King Edward",
    "Nothing cut yet",
    "Due",
    "Last inspection: Ship, 1 March 2027, 4 rotten in 21 potatoes",
    "Wet Nine",
    "Nothing cut yet",
    "Due",
  ]
}

test "a shed with no cuts lists its lots, but has nothing to print" {
  tab = open_saved(shed_text([inspected([5], "")]), "/?show=report")
  expect tab.texts(css(".unfinished :is(h3, p)")) == ["North", "Nothing cut yet", "Due"]
  expect tab.is_disabled("Print")
}

test "under a verdict is the last filed inspection, and not an earlier one" {
  set_time_limit(120s)
  text =
    after_filing(shed_text([inspected([20, 20, 20], ".".repeat(31))]), [:stays, :stays, :stays])
  open_saved(text, "/").close()
  wait(28 * 24h)
  tab = open_tab("/?lot=1")
  click_times(tab, "Rotten", 5)
  tab.click("Report")
  expect tab.texts(css(".verdict :is(.tag, .dates, .last-filed)")) == [
    "Ship",
    "Dated 29 March 2027",
    "Last inspection: Keep, 1 March 2027, 0 rotten in 31 potatoes",
  ]

  tab.click("North")
  tab.click("Inspect again")
  tab.click("Confirm")
  tab.click("Report")
  expect tab.texts(css(".last-filed"))
    == ["Last inspection: Ship, 29 March 2027, 5 rotten in 5 potatoes"]
  expect tab.is_enabled("Print")
}

const no_bin = "No bin stands out from the rest of its lot."

fn too_few(name: Str) -> Text { "Too few were cut to compare the bins of {name}." }

// Returns what the panel of clusters says, apart from its heading and its small print.
fn comparisons(tab: BrowserTab) -> List<Text> {
  tab.texts(css(".pair > :last-child :is(h3, p:not(.note))"))
}

test "a lot that's shipped before its bins can be compared isn't said to have none that stands out" {
  set_time_limit(120s)
  (inspection, expected) = each(
    (inspected([20, 20, 20], "rrr . ."), too_few("North")),
    (inspected([20, 20, 20], "... rrr ."), "Bin 2, North"),
    (inspected([20], "rrr"), no_bin),
    (inspected([20, 20, 20], "r..r" + ".".repeat(12) + "rr"), no_bin),
    (inspected([20, 20, 20], "r..r" + ".".repeat(11) + "rr"), too_few("North")),
  )
  tab = open_saved(shed_text([inspection]), "/?show=report")
  expect tab.texts(css(".verdict .tag")) == ["Ship"] and comparisons(tab) == [expected]
}

test "a filed inspection with too few cuts to compare doesn't count against the next" {
  set_time_limit(120s)
  tab = open_lot(inspected([20, 20, 20], ""))
  click_times(tab, "Rotten", 3)
  click_times(tab, "Sound", 2)
  tab.click("Inspect again")
  tab.click("Confirm")
  click_times(tab, "Sound", 31)
  tab.click("Report")
  expect tab.texts(css(".verdict :is(.tag, .last-filed)"))
    == ["Keep", "Last inspection: Ship, 1 March 2027, 3 rotten in 5 potatoes"]
  expect comparisons(tab) == [no_bin]
}

fn drawn_inspection(edit rng: random.Rng) -> Inspection {
  var findings = ""
  (rarity, length) = ([2, 6, 40][rng.below(3)], [2, 40, 40, 40][rng.below(4)])
  for _ in 0..length {
    findings += if rng.below(rarity) == 0 { "r" } else if rng.below(8) == 0 { "b" } else { "." }
  }

  plan = Plan { ..usual_plan, limit: [12, 90][rng.below(2)] }
  inspected(List.filled(1 + rng.below(4), 20), findings, plan: plan)
}

// The model is from the README's words.
test "in drawn sheds, the report says which lots couldn't be compared, or else that no bin stands out" {
  set_time_limit(120s)
  var rng = random.new(each(0..3))
  tab = open_tab("/?show=report")
  for _ in 0..20 {
    inspections = [drawn_inspection(edit rng), drawn_inspection(edit rng)]
    var expected = List<Text>(), has_any_cluster = false
    for i, inspection in inspections {
      if inspection.verdict() is none { continue }
      bins = List.filled_by(inspection.bins.size, bin => bin)
      has_cluster = bins.any(bin => cluster_in(inspection, bin) is not none)
      is_thin = bins.any(bin => inspection.cuts.count(cut => cut.part.bin == bin) < 6)
      if inspection.verdict() == :ship and bins.size >= 2 and not has_cluster and is_thin {
        expected.push(too_few(["North", "South"][i]))
      }

      has_any_cluster = has_any_cluster or has_cluster
    }

    is_reported = inspections.any(inspection => inspection.verdict() is not none)
    if is_reported and expected.is_empty() and not has_any_cluster { expected.push(no_bin) }
    save_elsewhere(tab, shed_text(inspections))
    expect tab.texts(css(".pair > :last-child > p:not(.note)")) == expected
  }
}
