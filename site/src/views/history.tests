import test_tabs { BrowserTab, css, open_tab, wait }
import ../helpers {
  after_filing, choose, choose_fates, click_times, download_rows, open_lot, open_saved,
  open_wet_corner,
}
import ../old_saves/sheds { shed_before_dates }
import ../rules/fixtures { inspected }

with test_tabs

fn history(tab: BrowserTab) -> List<Text> { tab.texts(css(".history :is(h3, .tag, p)")) }

test "an entry gives what was found and where the bins went, whatever becomes of the new lot" {
  tab = open_wet_corner()
  expect not tab.is_visible("History")
  choose_fates(tab, [("Bin 9", "Split off")], new_name: "Wet Nine")
  tab.click("Confirm")
  entry: List<Text> = [
    "1 March 2027",
    "Ship",
    "Inspection 1 · 4 bins · 72 t · 3% against 12%",
    "16 sound, 1 bruised and 4 rotten",
    "Rot cluster in Bin 9",
    "Bin 9 split off to Wet Nine",
  ]
  expect tab.is_visible("History") and history(tab) == entry

  tab.visit("/?edit=5")
  tab.type("Lot name", "Sold")
  tab.click("Save")
  expect tab.texts(css("h1")) == ["Sold"] and history(tab).is_empty()
  choose(tab, "Delete lot")
  expect tab.has_text(css("dialog"), "its history goes too")
  tab.click("Delete")
  tab.visit("/?lot=2")
  tab.set_printing(true)
  expect history(tab) == entry
}

test "a closed lot's history names the bins that left" {
  tab = open_wet_corner()
  choose_fates(tab, ["Bin 7", "Bin 8", "Bin 9", "Bin 10"].map(bin => (bin, "Has left the shed")))
  tab.click("Confirm")
  expect history(tab).last() == "Bin 7, Bin 8, Bin 9, and Bin 10 left the shed"
}

test "an inspection that an earlier version began is filed as undated" {
  fates = List.filled_by(30, i => if i == 0 { Fate.split_off } else { :stays })
  tab = open_saved(after_filing(shed_before_dates, fates), "/?lot=1")
  tab.click("Sound")
  expect history(tab)[..2] == ["Undated", "Keep"] and tab.is_visible("Dated 1 March 2027")
}

test "cutting, Undo and Start over reach only the current inspection" {
  set_time_limit(120s)
  open_lot(inspected([20, 20, 20], ".".repeat(31))).close()
  wait(28 * 24h)
  tab = open_tab("/?lot=1")
  tab.click("Inspect again")
  tab.click("Confirm")
  filed = history(tab)
  expect filed[..2] == ["1 March 2027", "Keep"]
  tab.press("u")
  expect tab.is_disabled("Undo") and download_rows(tab).size == 31

  click_times(tab, "Rotten", 5)
  expect tab.texts(css(".outcome h2, .dates > *")) == ["Ship it early", "Dated 29 March 2027"]
  rows = download_rows(tab)
  expect rows.size == 36 and rows[35] == "North,5,Bin 3,top,back right,rotten,2,2027-03-29"

  choose(tab, "Start over")
  tab.click("Erase the cuts")
  expect tab.texts(css(".count, .dates")) == ["0", "0", "0", "Due"]
  expect history(tab) == filed and download_rows(tab) == rows[..31]
}

test "earlier cuts sample no part, and an edit changes no filed inspection" {
  set_time_limit(120s)
  tab = open_lot(inspected(List.filled(12, 20), ".".repeat(36)))
  tab.click("Inspect again")
  tab.click("Confirm")
  expect tab.is_visible("0 of 36 parts sampled") and tab.is_visible("0 cut, of at most 90")
  click_times(tab, "Sound", 31)
  expect tab.texts(css(".outcome, .place h2, .layer")) == ["Bin 11", "Middle layer"]
  expect not tab.is_visible("Inspect again")
  click_times(tab, "Sound", 5)
  tab.click("Inspect again")
  tab.click("Confirm")
  rows = download_rows(tab)

  choose(tab, "Edit lot")
  tab.type("Acceptable rot (%)", "1")
  tab.type("Unacceptable rot (%)", "5")
  tab.type("Name of bin 1", "Door")
  tab.click("Remove bin 12")
  tab.click("Save")
  expect tab.is_visible("11 bins · 220 t · 1% rot is acceptable, 5% is not")
  expect tab.texts(css(".history :is(.tag, .note)")) == [
    "Keep",
    "Inspection 2 · 12 bins · 240 t · 3% against 12%",
    "Keep",
    "Inspection 1 · 12 bins · 240 t · 3% against 12%",
  ]
  expect download_rows(tab) == rows
  expect ["Bin 1", "Bin 12"].all(bin => rows.count(row => row.contains(",{bin},")) == 6)
}
