import test_tabs { css, open_tab }
import ../helpers {
  after_filing, choose, download_rows, open_lot, open_saved, open_wet_corner, saved_text, shed_text,
}
import ../rules/fixtures { inspected }

with test_tabs

test "starting over asks first" {
  tab = open_lot(inspected([5], ".br"))
  choose(tab, "Start over")
  tab.click("Cancel")
  expect tab.texts(css(".count")) == ["1", "1", "1"]
  choose(tab, "Start over")
  tab.click("Erase the cuts")
  expect tab.texts(css(".count")) == ["0", "0", "0"]
}

test "starting over clears the marks, even with no cuts" {
  (steps, accept) = each(("...xx", "Erase the cuts"), ("xx", "Clear the marks"))
  tab = open_lot(inspected([20], steps))
  expect tab.count(css(".mark")) == 2
  choose(tab, "Start over")
  expect tab.has_text(css("dialog"), "Every layer goes back in reach.")
  tab.click(accept)
  expect saved_text(tab) == shed_text([inspected([20], "")])
  tab.click("Lot options")
  expect tab.is_disabled("Start over")
}

test "saving an edit clears the marks only before the first cut" {
  (steps, marks_left) = each(("xxxx", 0), (".xxxx", 4))
  tab = open_lot(inspected([20, 20], steps))
  choose(tab, "Edit lot")
  tab.click("Save")
  expect tab.is_visible("Can't reach it") and tab.count(css(".mark")) == marks_left
}

test "a cut that another tab makes during the question isn't erased" {
  tab = open_lot(inspected([5], "."))
  choose(tab, "Start over")
  open_tab("/?lot=1").click("Rotten")
  tab.click("Erase the cuts")
  expect tab.has_text(css(".toast"), "This lot had just changed")
  expect tab.texts(css(".count")) == ["1", "0", "1"]
}

test "one lot can be deleted, and then all the rest" {
  tab = open_wet_corner()
  choose(tab, "Delete lot")
  tab.click("Delete")
  expect tab.is_visible("2 of 3 lots finished") and not tab.is_visible("Wet Corner King Edward")
  tab.click("Empty the shed")
  expect tab.has_text(css("dialog"), "and its history, will be gone")
  tab.click("Delete all")
  expect tab.is_visible("Add your first lot")
}

test "the download has a row for each cut" {
  tab = open_lot(inspected([5], ".r"))
  choose(tab, "Download the cuts")
  [file] = tab.downloads() else panic("there should be one download")
  expect file.name == "North.csv" and file.body.starts_with("\u{feff}")
  expect file.body.utf8_lossy().replace(`"`, "").lines() == [
    "Lot,Potato,Bin,Layer,Spot,Finding,Inspection,Date",
    "North,1,Bin 1,top,front center,sound,1,2027-03-01",
    "North,2,Bin 1,middle,left side,rotten,1,2027-03-01",
  ]
}

test "the download names each cut's own bin" {
  tab = open_lot(inspected([5, 9], "...r"))
  choose(tab, "Download the cuts")
  rows = tab.downloads()[0].text().replace(`"`, "")
  expect rows.lines().map(row => row.split(',').list()[2])
    == ["Bin", "Bin 2", "Bin 2", "Bin 2", "Bin 1"]
}

test "the download covers every inspection, oldest first, with each one's own bins" {
  tab = open_saved(after_filing(shed_text([inspected([5, 5], "rrr.")]), [:left, :stays]), "/?lot=1")
  expect download_rows(tab).size == 4
  tab.click("Bruised")
  expect download_rows(tab)[2..] == [
    "North,3,Bin 1,bottom,front right,rotten,1,2027-03-01",
    "North,4,Bin 2,top,back left,sound,1,2027-03-01",
    "North,1,Bin 2,top,front center,bruised,2,2027-03-01",
  ]
}
