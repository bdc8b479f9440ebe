import json
import test_tabs { BrowserTab, open_tab }
import ./rules/inspection { Inspection }
import ./rules/shed { Shed }

// Opens the screen of a shed's only lot, which is called "North".
pub fn open_lot(inspection: Inspection) -> BrowserTab {
  var store = Shed()
  _ = store.add("North", inspection)
  tab = open_tab("/")
  tab.store(:unsent, "shed", json.encode(store))
  tab.visit("/?lot=1")
  tab
}

pub fn click_times(tab: BrowserTab, label: Str, times: Int) {
  for _ in 0..times { tab.click(label) }
}
