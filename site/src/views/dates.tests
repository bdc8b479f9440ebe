import test_tabs { BrowserTab, css, open_tab, wait }
import ../helpers { choose, click_times, earlier_shed, open_lot, open_saved }
import ../rules/example { inspected }

with test_tabs

fn dates(tab: BrowserTab) -> List<Text> { tab.texts(css(".dates > *")) }

test "an inspection is dated by its first cut, and has no date without one" {
  tab = open_lot(inspected([5], ""))
  expect dates(tab).is_empty()
  wait(24h)
  tab.click("Sound")
  wait(24h)
  tab.press("s")
  tab.click("Undo")
  expect dates(tab) == ["Dated 2 March 2027"]

  if each(true, false) {
    tab.click("Undo")
  } else {
    choose(tab, "Start over")
    tab.click("Erase the cuts")
  }

  expect dates(tab).is_empty()
  tab.press("s")
  expect dates(tab) == ["Dated 3 March 2027"]
}

test "the example lots are dated the day they're added" {
  tab = open_tab("/")
  wait(48h)
  tab.click("Try an example shed")
  expect tab.texts(css(".dates > :first-child")) == List.filled(4, "Dated 3 March 2027")
}

test "an inspection that an earlier version began stays undated as the cutting goes on" {
  tab = open_saved(earlier_shed, "/?lot=2")
  click_times(tab, "Sound", 7)
  expect tab.is_visible("Ship it early") and dates(tab) == ["Undated"]
}
