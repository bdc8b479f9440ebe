import test_tabs { css, open_tab }
import ./helpers {
  after_filing, choose_fates, open_example, open_lot, open_saved, save_elsewhere, saved_text,
  shed_text,
}
import ./rules/fixtures { inspected }

with test_tabs

test "README.md's example runs as it's shown, tap for tap" {
  tab = open_tab("/")
  tab.click("Add your first lot")
  tab.type("Lot name", "North")
  tab.click("Start cutting")
  expect tab.is_visible("3 bins · 60 t · 3% rot is acceptable, 12% is not")
  for (place, finding) in [
    ("Bin 1, Top layer, front center", "Sound"),
    ("Bin 1, Middle layer, left side", "Sound"),
    ("Bin 1, Bottom layer, front right", "Sound"),
    ("Bin 2, Top layer, back left", "Rotten"),
    ("Bin 2, Middle layer, right side", "Rotten"),
    ("Bin 2, Bottom layer, back center", "Rotten"),
    ("Bin 3, Top layer, back right", "Sound"),
  ] {
    expect tab.texts(css(".place h2, .layer, .spot")).join(", ") == place
    tab.click(finding)
  }

  expect tab.is_visible("Ship it early")
  expect tab.is_visible("Finding 3 rotten in 7 potatoes points to 12% rot rather than 3%.")
  tab.click("See the report")
  expect tab.texts(css(".totals dt, .totals dd")) == ["Ship now", "60 t"]
  expect tab.texts(css(".cluster :is(h3, .tag)")) == ["Bin 2, North", "Rot cluster"]
  expect tab.texts(css("tbody strong")) == ["1. Bin 2", "2. Bin 1", "3. Bin 3"]
}

test "the example shed has a lot with each outcome, and is there after a reload" {
  tab = open_example()
  tab.reload()
  expect tab.is_visible("3 of 4 lots finished")
  expect tab.texts(css(".lot .tag")) == ["In progress", "Ship", "Keep", "Undecided"]
  expect tab.texts(css(".lot .note")) == [
    "6 bins · 120 t · 1 rotten in 13 potatoes",
    "4 bins · 72 t · 4 rotten in 21 potatoes",
    "3 bins · 90 t · 0 rotten in 31 potatoes",
    "2 bins · 24 t · 3 rotten in 40 potatoes",
  ]
}

test "a saved shed that breaks a rule isn't trusted" {
  tab = open_lot(inspected([5], "."))
  text = saved_text(tab)
  save_elsewhere(tab, text.replace(`"bin":0`, `"bin":4`))
  tab.reload()
  expect tab.is_visible("Saved in this browser but unreadable, and so set aside: North.")
  expect tab.is_visible("That lot isn't in this shed")
}

test "every screen fits a phone" {
  tab = open_tab("/")
  tab.resize(360, 700)
  expect not tab.overflows_horizontally(css("html"))
  tab.click("Try an example shed")
  for address in ["/", "/?lot=1", "/?lot=2", "/?edit=1", "/?show=new", "/?show=report"] {
    tab.visit(address)
    expect not tab.overflows_horizontally(css("html"))
  }
}

test "on a phone, Inspect again keeps its refusal and Confirm in view however many bins there are" {
  set_time_limit(120s)
  tab = open_lot(inspected(List.filled(30, 20), "r".repeat(32)))
  tab.resize(360, 700)
  choose_fates(tab, [("Bin 1", "Split off")])
  tab.click("Confirm")
  expect not tab.overflows_horizontally(css("dialog[open]"))
  for target in [css("dialog .alert"), "Name of the new lot", "Confirm"] {
    box = tab.bounding_box(target)
    expect box.y > 0.0 and box.y + box.height < 680.0
  }
}

test "a history fits a phone, even with the longest names" {
  text = after_filing(shed_text([inspected([5, 5], "rrr.")]), [each(:stays, :left), :split_off])
  tab = open_saved(text.replace("Hill", "W".repeat(60)).replace("Bin 2", "W".repeat(24)), "/")
  tab.resize(360, 700)
  for address in ["/", "/?lot=1", "/?show=report"] {
    tab.visit(address)
    expect not tab.overflows_horizontally(css("html"))
  }
}

test "the report of a lot that's held up or couldn't be compared fits a phone" {
  set_time_limit(120s)
  text = shed_text([inspected([5, 5], "xxx rrr"), inspected([5, 5], "rrr.")])
  tab = open_saved(
    text.replace("South", "W".repeat(60)).replace("Bin 1", "W".repeat(24)),
    "/?show=report",
  )
  tab.resize(320, 568)
  expect tab.is_visible("Held up") and tab.has_text(css("main"), "Too few were cut")
  expect not tab.overflows_horizontally(css("html"))
}

test "random use breaks nothing" {
  set_time_limit(120s)
  tab = open_lot(inspected([5, 50], ".r"))
  tab.visit(each("/?lot=1", "/?show=new"))
  tab.run_random_steps(60)
}
