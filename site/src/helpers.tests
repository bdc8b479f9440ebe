// Drives the page for the tests. The lots that they put in it are built by rules/fixtures.tests.
import json
import test_tabs { BrowserTab, TabStorageArea, css, in_row, open_tab }
import ./rules/filing { Fate }
import ./rules/fixtures { inspect_first_again, shed_with }
import ./rules/inspection { Inspection }
import ./rules/shed { Shed }

// Returns a shed of "North", "South" and so on, as it's saved.
pub fn shed_text(inspections: [Inspection]) -> Text { json.encode(shed_with(inspections)) }

// Returns the saved shed once its first lot has been inspected again. Any new lot is "Hill".
pub fn after_filing(text: Str, fates: [Fate]) -> Text {
  var store = json.try_decode<Shed>(text) else panic("the shed should be readable")
  expect inspect_first_again(edit store, fates, "Hill") is none
  json.encode(store)
}

const shed_area = TabStorageArea.unsent
const shed_key = "shed"

pub fn has_saved(tab: BrowserTab) -> Bool { tab.stored(shed_area, shed_key) is not none }

// Returns the shed as it's saved in the tab's browser.
pub fn saved_text(tab: BrowserTab) -> Text {
  tab.stored(shed_area, shed_key) else panic("a shed should be saved")
}

// Saves a shed as another tab would. A tab that's frozen doesn't hear of it.
pub fn save_elsewhere(tab: BrowserTab, text: Str, is_heard: Bool = true) {
  tab.store(shed_area, shed_key, text, is_heard: is_heard)
}

pub fn open_saved(text: Str, address: Str) -> BrowserTab {
  tab = open_tab("/")
  save_elsewhere(tab, text)
  tab.visit(address)
  tab
}

// Opens the screen of a shed's only lot, which is called "North".
pub fn open_lot(inspection: Inspection) -> BrowserTab {
  open_saved(shed_text([inspection]), "/?lot=1")
}

pub fn open_example() -> BrowserTab {
  tab = open_tab("/")
  tab.click("Try an example shed")
  tab
}

// Opens the example shed's lot whose rot is all in Bin 9.
pub fn open_wet_corner() -> BrowserTab {
  tab = open_example()
  tab.click("Wet Corner King Edward")
  tab
}

// Opens the choices, and makes these for the bins that don't stay. It doesn't confirm them.
pub fn choose_fates(tab: BrowserTab, choices: [(Str, Str)], new_name: Str? = none) {
  tab.click("Inspect again")
  for (bin, fate) in choices { tab.click(in_row(bin, fate)) }
  if new_name is some(name) { tab.type("Name of the new lot", name) }
}

// Returns the place that's named, such as "Bin 1, Top layer", or "" if there isn't one.
pub fn named_place(tab: BrowserTab) -> Text { tab.texts(css(".place h2, .layer")).join(", ") }

pub fn click_times(tab: BrowserTab, label: Str, times: Int) {
  for _ in 0..times { tab.click(label) }
}

// Downloads the cuts of the lot that's on screen, and returns the rows below the heading.
pub fn download_rows(tab: BrowserTab) -> List<Text> {
  choose(tab, "Download the cuts")
  file = tab.downloads().last() else panic("there should be a download")
  file.text().replace(`"`, "").lines()[1..].map(row => "{row}")
}

pub fn choose(tab: BrowserTab, item: Str) {
  tab.click("Lot options")
  tab.click(item)
}
