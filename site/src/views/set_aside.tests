import json
import test_tabs { BrowserTab, css, open_tab }
import ../helpers { choose_fates, open_example, open_saved, save_elsewhere, saved_text }

with test_tabs

const warning = "Saved in this browser but unreadable, and so set aside: Church Piece Charlotte."

fn open_spoiled_example() -> BrowserTab {
  tab = open_example()
  text = saved_text(tab)
  save_elsewhere(tab, text.replace(`"limit":40`, `"limit":4000`))
  tab.reload()
  tab
}

test "one spoiled lot leaves the rest in use, and adding a lot doesn't write over it" {
  tab = open_spoiled_example()
  expect tab.is_visible(warning)
  expect tab.texts(css(".lot .tag")) == ["In progress", "Ship", "Keep"]
  tab.click("Add a lot")
  tab.type("Lot name", "Hill Field")
  tab.click("Start cutting")
  expect tab.address() == "/?lot=5"

  tab.visit("/")
  expect tab.is_visible(warning)
  expect tab.texts(css(".lot .tag")) == ["In progress", "Ship", "Keep", "In progress"]
  tab.click("Empty the shed")
  tab.click("Delete all")
  tab.reload()
  expect tab.is_visible(warning) and tab.is_visible("Add your first lot")
}

test "every screen has the notice once: above its title, or after the bench if it has one" {
  set_time_limit(120s)
  tab = open_spoiled_example()
  tab.click("Wet Corner King Edward")
  choose_fates(tab, ["Bin 7", "Bin 8", "Bin 9", "Bin 10"].map(bin => (bin, "Has left the shed")))
  tab.click("Confirm")
  landmarks = css("h1, .bench > .dates, [role=alert] p")
  for (address, title) in [
    ("/", "Your shed"),
    ("/?show=report", "Shed report"),
    ("/?show=new", "New lot"),
    ("/?edit=1", "Edit lot"),
    ("/?lot=2", "Wet Corner King Edward"),
    ("/?edit=2", "Wet Corner King Edward"),
    ("/?lot=4", "That lot isn't in this shed"),
    ("/?edit=4", "That lot isn't in this shed"),
  ] {
    tab.visit(address)
    expect tab.texts(landmarks) == [warning, title]
  }

  tab.visit("/?lot=1")
  expect tab.texts(landmarks) == ["Long Acre Maris Piper", "Dated 1 March 2027", warning]
}

test "the printed report names the lot that it's missing" {
  tab = open_spoiled_example()
  tab.click("Report")
  tab.set_printing(true)
  expect tab.is_visible(warning) and tab.is_visible("Based on 52 potatoes")
}

test "a shed that can't be read at all gets a warning, and the page still works" {
  tab = open_saved(`{"lots":[{"id":1,"na`, "/")
  tab.click("Try an example shed")
  tab.reload()
  expect tab.has_text(css(".warning"), "set aside: some data with no name.")
  expect tab.is_visible("3 of 4 lots finished")
}

test "the download has the whole lot, so it can be mended" {
  tab = open_spoiled_example()
  spoiled = saved_text(tab)
  tab.visit("/?lot=1")
  tab.click("Sound")
  tab.click("Download a copy")
  [file] = tab.downloads() else panic("there should be one download")
  expect file.body.utf8_lossy() == json.parse(spoiled).at("lots").item(3).json()
}

test "discarding asks first, and leaves the other lots" {
  tab = open_spoiled_example()
  tab.click("Discard it")
  tab.click("Cancel")
  expect tab.is_visible(warning)
  tab.click("Discard it")
  tab.click("Discard")
  tab.reload()
  expect not tab.is_visible(warning) and tab.is_visible("2 of 3 lots finished")
}

test "discarding spares what's set aside during the question" {
  tab = open_saved("junk", "/")
  tab.click("Discard it")
  save_elsewhere(tab, `{"lots":[{"name":"North"}],"set_aside":["junk"]}`)
  tab.click("Discard")
  expect tab.is_visible("Saved in this browser but unreadable, and so set aside: North.")
}
