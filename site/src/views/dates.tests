import test_tabs { BrowserTab, css, open_blank_tab, open_tab, wait }
import ../helpers {
  after_filing, choose, choose_fates, click_times, open_example, open_lot, open_saved,
  open_wet_corner, shed_text,
}
import ../old_saves/sheds { shed_before_dates }
import ../rules/fixtures { inspected }

with test_tabs

fn dates(tab: BrowserTab) -> List<Text> { tab.texts(css(".dates > *")) }

test "an inspection is dated by its first cut, and has no date without one" {
  set_time_limit(120s)
  tab = open_lot(inspected([5], ""))
  expect dates(tab) == ["Due"]
  wait(24h)
  tab.click("Sound")
  wait(24h)
  tab.press("s")
  tab.click("Undo")
  expect dates(tab) == ["Dated 2 March 2027"]

  if each(true, false) {
    tab.click("Undo")
  } else {
    choose(tab, "Start over")
    tab.click("Erase the cuts")
  }

  expect dates(tab) == ["Due"]
  tab.press("s")
  expect dates(tab) == ["Dated 3 March 2027"]
}

test "the example lots are dated the day they're added" {
  set_time_limit(120s)
  tab = open_tab("/")
  wait(48h)
  tab.click("Try an example shed")
  expect tab.texts(css(".dates > :first-child")) == List.filled(4, "Dated 3 March 2027")
}

test "an inspection that an earlier version began stays undated as the cutting goes on" {
  tab = open_saved(shed_before_dates, "/?lot=2")
  click_times(tab, "Sound", 7)
  expect tab.is_visible("Ship it early") and dates(tab) == ["Undated"]
}

test "a kept lot that's undated is due at once, on every screen" {
  tab = open_saved(shed_before_dates, each("/?lot=1", "/?show=report"))
  expect tab.texts(css(".bench .dates > *, .verdict .dates > *")) == ["Undated", "Due"]
  tab.click("Shed")
  expect dates(tab) == ["Undated", "Due", "Undated", "Due"]
}

test "only the example's kept and undecided lots have a next check" {
  tab = open_example()
  dated = "Dated 1 March 2027"
  finished: List<Text> = [
    dated,
    dated,
    "Next check 29 March 2027",
    dated,
    "Next check 8 March 2027",
  ]
  expect dates(tab) == [dated] + finished
  tab.click("Report")
  tab.set_printing(each(false, true))
  expect tab.texts(css(".verdict .dates > *")) == finished
  expect tab.texts(css(".unfinished :is(h3, p)"))
    == ["Long Acre Maris Piper", "1 rotten in 13 potatoes", dated]
  expect tab.is_visible("Today is 1 March 2027")
}

test "a kept lot falls due at midnight on an open page, and is still held" {
  set_time_limit(120s)
  open_lot(inspected([20, 20, 20], ".".repeat(31))).close()
  wait(27 * 24h)
  tab = open_tab("/?show=report")
  wait(14h + 59m)
  expect tab.is_visible("Today is 28 March 2027")
  expect dates(tab) == ["Dated 1 March 2027", "Next check 29 March 2027"]

  wait(1m)
  expect tab.is_visible("Today is 29 March 2027")
  expect tab.texts(css(".totals dt, .totals dd")) == ["Hold", "60 t"]
  for screen in ["Report", "Shed", "North"] {
    tab.click(screen)
    expect dates(tab) == ["Dated 1 March 2027", "Next check 29 March 2027", "Due"]
  }
}

test "both halves of a lot that was split are due until they're cut, with no next check" {
  set_time_limit(120s)
  tab = open_wet_corner()
  choose_fates(tab, [("Bin 9", "Split off")], new_name: "Wet Nine")
  tab.click("Confirm")
  expect dates(tab) == ["Due"]
  tab.click("Report")
  expect tab.texts(css(".unfinished :is(h3, .dates)")) == [
    "Long Acre Maris Piper",
    "Dated 1 March 2027",
    "Wet Corner King Edward",
    "Due",
    "Wet Nine",
    "Due",
  ]
  tab.click("Shed")
  expect tab.texts(css(".lot:has(.due) h2")) == ["Wet Corner King Edward", "Wet Nine"]

  tab.click("Wet Nine")
  tab.click("Sound")
  expect dates(tab) == ["Dated 1 March 2027"]
  tab.click("Undo")
  expect dates(tab) == ["Due"]
}

test "an unfinished lot falls due 7 days after its date, whether or not it's held up" {
  set_time_limit(120s)
  long_acre = inspected(List.filled(6, 20), "... .b. ... r.. .")
  open_lot(each(long_acre, inspected([20, 20, 20], "rrrr xxx"))).close()
  wait(6 * 24h + 14h + 59m)
  tab = open_tab("/?show=report")
  expect tab.is_visible("Today is 7 March 2027") and dates(tab) == ["Dated 1 March 2027"]
  wait(1m)
  for screen in ["Report", "Shed", "North"] {
    tab.click(screen)
    expect dates(tab) == ["Dated 1 March 2027", "Due"]
  }
}

test "a shipped or closed lot is never due" {
  set_time_limit(120s)
  text = after_filing(shed_text([inspected([5], ".".repeat(31)), inspected([5], "rrr")]), [:left])
  open_saved(text, "/").close()
  wait(90 * 24h)
  tab = open_tab("/")
  expect tab.texts(css(".lot :is(.tag, .dates)")) == ["Closed", "Ship", "Dated 1 March 2027"]
}

fn open_in(zone: Str, address: Str) -> BrowserTab {
  tab = open_blank_tab()
  tab.set_time_zone(zone)
  tab.visit(address)
  tab
}

// Auckland is 13 hours ahead of the test's clock, which starts at 09:00 on 1 March.
test "the date is that of the device's own calendar, and doesn't move with its time zone" {
  set_time_limit(120s)
  open_lot(inspected([20, 20, 20], "")).close()
  wait(29 * 24h + 2h + 10m)
  tab = open_in("Pacific/Auckland", "/?lot=1")
  tab.click("Sound")
  wait(48h)
  click_times(tab, "Sound", 30)
  expect dates(tab) == ["Dated 31 March 2027", "Next check 28 April 2027"]
  tab.click("Report")
  expect tab.is_visible("Today is 2 April 2027")

  abroad = open_in("America/Los_Angeles", "/?show=report")
  expect abroad.is_visible("Today is 1 April 2027")
  expect dates(abroad) == ["Dated 31 March 2027", "Next check 28 April 2027"]
}
