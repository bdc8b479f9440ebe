import json
import test_tabs { BrowserTab, open_tab }
import ./rules/inspection { Inspection }
import ./rules/shed { Shed }

// An earlier version of the page saved this, so don't regenerate it. "Boxes" is a 500 t bin and 29
// of 1 t, with 2 rotten and then 88 sound. "Corner" is eight bins of 20 t, with 3 rotten.
pub const earlier_shed: Str = embed "earlier_shed.json"

// Returns a shed as it's saved. Its lots are called "North", "South", "East" and "West".
pub fn shed_text(inspections: [Inspection]) -> Text {
  names = ["North", "South", "East", "West"]
  var store = Shed()
  for i, inspection in inspections { _ = store.add(names[i], inspection) }

  json.encode(store)
}

pub fn open_saved(text: Str, address: Str) -> BrowserTab {
  tab = open_tab("/")
  tab.store(:unsent, "shed", text)
  tab.visit(address)
  tab
}

// Opens the screen of a shed's only lot, which is called "North".
pub fn open_lot(inspection: Inspection) -> BrowserTab {
  open_saved(shed_text([inspection]), "/?lot=1")
}

pub fn click_times(tab: BrowserTab, label: Str, times: Int) {
  for _ in 0..times { tab.click(label) }
}

pub fn choose(tab: BrowserTab, item: Str) {
  tab.click("Lot options")
  tab.click(item)
}
