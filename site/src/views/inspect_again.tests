import test_tabs { BrowserTab, css, in_row, open_tab }
import ../helpers {
  after_filing, choose_fates, click_times, download_rows, open_lot, open_saved, open_wet_corner,
  save_elsewhere, saved_text, shed_text,
}
import ../old_saves/sheds { shed_before_dates }
import ../rules/fixtures { inspected }

with test_tabs

const has_changed = "Another tab has changed this lot since you opened these choices, "
  + "so nothing was done. Cancel, and check it."

fn expect_confirm_refused(tab: BrowserTab, reason: Str) {
  before = saved_text(tab)
  tab.click("Confirm")
  expect tab.texts(css("dialog .alert")) == [reason] and saved_text(tab) == before
}

test "the choices show each bin's counts and cluster, and cancelling changes nothing" {
  tab = open_wet_corner()
  before = saved_text(tab)
  choose_fates(tab, [("Bin 9", "Split off"), ("Bin 7", "Has left the shed")], new_name: "Wet Nine")
  expect tab.texts(css(".choice :is(h3, .tag, .note)")) == [
    "Bin 7",
    "18 t · 6 sound, 0 bruised and 0 rotten",
    "Bin 8",
    "18 t · 5 sound, 1 bruised and 0 rotten",
    "Bin 9",
    "Rot cluster",
    "18 t · 2 sound, 0 bruised and 4 rotten",
    "Bin 10",
    "18 t · 3 sound, 0 bruised and 0 rotten",
  ]
  expect tab.is_visible("This can't be undone.")
  if each(true, false) { tab.click("Cancel") } else { tab.press("escape") }
  expect tab.count(css("dialog[open]")) == 0 and saved_text(tab) == before

  tab.click("Inspect again")
  expect [7, 8, 9, 10].all(number => tab.is_checked(in_row("Bin {number}", "Stays")))
}

test "keys neither undo a cut behind the choices, nor confirm them" {
  tab = open_wet_corner()
  before = saved_text(tab)
  tab.press_in("Inspect again", "enter")
  for key in ["u", "enter"] { tab.press(key) }
  tab.press_in("Cancel", "u")
  expect tab.is_visible("Confirm") and saved_text(tab) == before
}

test "a bad bin that's split off is shipped alone, and its neighbors are kept" {
  set_time_limit(120s)
  tab = open_wet_corner()
  choose_fates(tab, [("Bin 9", "Split off")], new_name: "Wet Nine")
  tab.click("Confirm")
  expect tab.is_visible("3 bins · 54 t · 3% rot is acceptable, 12% is not")
  expect tab.texts(css(".bin h3")) == ["Bin 7", "Bin 8", "Bin 10"]
  expect tab.texts(css(".place h2, .layer, .count")) == ["Bin 7", "Top layer", "0", "0", "0"]

  tab.click("Report")
  expect tab.texts(css(".totals dt, .totals dd")) == ["Watch", "24 t", "Hold", "90 t"]
  expect tab.has_text(
    css(".warning"),
    "Long Acre Maris Piper, Wet Corner King Edward, and Wet Nine.",
  )
  expect tab.texts(css(".cluster h3")) == ["Bin 12, Stony Field Desiree"]

  tab.back()
  click_times(tab, "Sound", 31)
  expect tab.is_visible("Keep it in storage")
  tab.click("Shed")
  tab.click("Wet Nine")
  click_times(tab, "Rotten", 3)
  tab.click("Report")
  expect tab.texts(css(".totals dt, .totals dd"))
    == ["Ship now", "18 t", "Watch", "24 t", "Hold", "144 t"]
}

test "a lot whose bins have all left is closed, and keeps its name" {
  tab = open_wet_corner()
  choose_fates(tab, ["Bin 7", "Bin 8", "Bin 9", "Bin 10"].map(bin => (bin, "Has left the shed")))
  expect tab.is_visible("No bin stays, so this lot will be closed. This can't be undone.")
  tab.click("Confirm")
  expect tab.is_visible("Closed") and download_rows(tab).size == 21

  tab.click("Report")
  expect tab.texts(css(".totals dt")) == ["Watch", "Hold"]
  expect tab.has_text(
    css(".warning"),
    "not in the totals or the shipping order: Long Acre Maris Piper.",
  )
  tab.visit("/?show=new")
  tab.type("Lot name", "Wet Corner King Edward")
  tab.click("Start cutting")
  expect tab.is_visible("There's already a lot called Wet Corner King Edward.")
}

test "a blank name, a name in use and a stale lot are each refused, and her choices stay" {
  tab = open_wet_corner()
  choose_fates(tab, [("Bin 9", "Split off")])
  expect_confirm_refused(tab, "Give the new lot a name.")
  tab.type("Name of the new lot", "Stony Field Desiree")
  expect_confirm_refused(tab, "There's already a lot called Stony Field Desiree.")
  tab.type("Name of the new lot", "Wet Nine")
  expect tab.count(css("dialog .alert")) == 0

  other = open_tab("/?lot=2")
  other.click("Undo")
  for _ in 0..2 { expect_confirm_refused(tab, has_changed) }
  expect tab.is_checked(in_row("Bin 9", "Split off"))
  expect tab.value("Name of the new lot") == "Wet Nine"
  other.click("Shed")
  expect other.count(css(".lot")) == 4 and not other.has_text(css("main"), "Wet Nine")
}

test "of two tabs that inspect a lot again, only the first does" {
  text = shed_text([inspected([5, 5], "rrr.")])
  tab = open_saved(text, "/?lot=1")
  choose_fates(tab, [("Bin 1", "Split off")], new_name: "Door")
  theirs = after_filing(text, each([:stays, :stays], [:split_off, :stays], [:left, :left]))
  save_elsewhere(tab, theirs, is_heard: each(true, false))
  expect_confirm_refused(tab, has_changed)
  expect tab.is_checked(in_row("Bin 1", "Split off"))
}

test "another tab's work on other lots is kept, and its new names count" {
  tab = open_lot(inspected([5, 5], "rrr."))
  choose_fates(tab, [("Bin 1", "Split off")], new_name: "south")
  theirs = shed_text([inspected([5, 5], "rrr."), inspected([5], "b")])
  save_elsewhere(tab, theirs, is_heard: false)
  expect_confirm_refused(tab, "There's already a lot called south.")
  tab.type("Name of the new lot", "Hill")
  tab.press("enter")
  expect saved_text(tab) == after_filing(theirs, [:split_off, :stays])
}

test "if storage is full, neither half is saved until both can be" {
  text = shed_text([inspected([5, 5], "rrr.")])
  tab = open_saved(text, "/?lot=1")
  choose_fates(tab, [("Bin 1", "Split off")], new_name: "Hill")
  tab.set_storage_full(true)
  tab.click("Confirm")
  expect saved_text(tab) == text
  tab.set_storage_full(false)
  tab.click("Try again")
  expect saved_text(tab) == after_filing(text, [:split_off, :stays])
}

test "a saved lot with too light a bin has to be split before it's inspected again" {
  set_time_limit(120s)
  tab = open_saved(shed_before_dates, "/?lot=1")
  rows = download_rows(tab)
  expect rows.size == 90 and rows.all(row => row.ends_with(",1,"))
  advice = "are too unequal: Bin 2 is too light beside Bin 1. Put the light and the heavy bins in different lots."
  tab.click("Inspect again")
  expect_confirm_refused(tab, "The bins that stay {advice}")
  for bin in ["Bin 1", "Bin 2"] { tab.click(in_row(bin, "Split off")) }
  tab.type("Name of the new lot", "Bulk")
  expect_confirm_refused(tab, "The bins that are split off {advice}")

  tab.click(in_row("Bin 2", "Stays"))
  tab.click("Confirm")
  tab.click("Shed")
  expect tab.texts(css(".lot :is(h2, .note)")) == [
    "Boxes",
    "29 bins · 29 t · Nothing cut yet",
    "Corner",
    "8 bins · 160 t · 3 rotten in 3 potatoes",
    "Bulk",
    "1 bin · 500 t · Nothing cut yet",
  ]
}

test "a double tap on Confirm records no cut, and the keys work afterward" {
  tab = open_lot(inspected([5], "rrr"))
  tab.resize(360, 700)
  rotten = tab.bounding_box("Rotten")
  tab.click("Inspect again")
  expect tab.bounding_box("Confirm").overlaps(rotten)
  tab.double_click("Confirm")
  tab.press("b")
  expect tab.texts(css(".count")) == ["0", "1", "0"]
}
