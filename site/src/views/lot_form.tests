import test_tabs { BrowserTab, css, open_tab }
import ../helpers {
  after_filing, click_times, has_saved, open_lot, open_saved, save_elsewhere, saved_text, shed_text,
}
import ../rules/fixtures { inspected }
import ../rules/plan { usual_plan }

with test_tabs

// The keep line is at ln(99/20) / ln(97.5/80) = 8.1 potatoes, and the ship line at
// ln(80/1) / ln(20/2.5) = 2.1. Those three would come from one bin, and two bins would be left.
test "a grower enters her bins and rates, and the test goes by them" {
  tab = open_tab("/")
  tab.click("Add your first lot")
  tab.type("Lot name", " Hill Field ")
  tab.type("Name of bin 3", "Box 17")
  tab.type("Tonnes in bin 3", "32.5")
  tab.click("Add a bin")
  tab.click("Remove bin 1")
  tab.type("Acceptable rot (%)", "2.5")
  tab.type("Unacceptable rot (%)", "20")
  tab.type("Risk of shipping a good lot (%)", "1")
  tab.type("Risk of keeping a bad lot (%)", "20")
  tab.type("Sample limit (potatoes)", "50")
  tab.click("Start cutting")

  expect tab.texts(css("h1")) == ["Hill Field"]
  expect tab.is_visible("3 bins · 85 t · 2.5% rot is acceptable, 20% is not")
  expect tab.texts(css(".bin h3")) == ["Bin 2", "Box 17", "Box 18"]
  expect tab.texts(css(".outlook dd")) == ["Keep after 9 more", "Ship after 5 more"]
  expect tab.is_visible("0 cut, of at most 50")

  tab.click("Shed")
  tab.click("Add a lot")
  expect tab.value("Acceptable rot (%)") == "2.5"
  expect tab.value("Sample limit (potatoes)") == "90"
}

test "each mistake is named, and nothing is saved until they're mended" {
  tab = open_lot(inspected([5], ""))
  tab.visit("/?show=new")
  tab.click("Start cutting")
  expect tab.is_visible("Give the lot a name.")
  tab.type("Lot name", "north")
  expect tab.is_visible("There's already a lot called north.")
  tab.type("Lot name", "South")
  tab.type("Name of bin 2", "bin 1")
  expect tab.is_visible("Two bins are called bin 1.")
  tab.type("Name of bin 2", "Door")
  tab.type("Tonnes in bin 2", "")
  expect tab.is_visible("Enter the tonnes in Door, from 0.1 to 100,000, to one decimal place.")
  tab.type("Tonnes in bin 2", "4")
  tab.type("Acceptable rot (%)", "12")
  tab.click("Start cutting")
  expect tab.texts(css(".danger"))
    == ["The unacceptable rate has to be higher than the acceptable one."]
  expect open_tab("/").texts(css(".lot h2")) == ["North"]

  tab.type("Acceptable rot (%)", "2")
  tab.double_click("Start cutting")
  expect open_tab("/").texts(css(".lot h2")) == ["North", "South"]
}

test "anything can be edited before the first cut" {
  tab = open_lot(inspected([5], ""))
  tab.visit("/?edit=1")
  click_times(tab, "Add a bin", 2)
  tab.type("Unacceptable rot (%)", "10")
  tab.click("Save")
  expect tab.is_visible("3 bins · 15 t · 3% rot is acceptable, 10% is not")
}

test "after the first cut only names can be edited, even if another tab made it" {
  cutting = open_lot(inspected([5, 5], ""))
  tab = open_tab("/?edit=1")
  tab.click("Remove bin 1")
  cutting.click("Rotten")
  expect tab.is_disabled("Save") and not tab.is_visible("Keep my version")
  tab.click("Drop my changes")
  expect tab.is_disabled("Acceptable rot (%)") and tab.is_disabled("Remove bin 2")
  tab.type("Lot name", "North End")
  tab.type("Name of bin 1", "Door")
  tab.click("Save")
  expect tab.texts(css("h1, .bin h3")) == ["North End", "Door", "Bin 2"]
  expect tab.texts(css(".count")) == ["0", "0", "1"]
}

test "a form that was left open doesn't put back what another tab has edited" {
  other = open_lot(inspected([5], ""))
  tab = open_tab("/?edit=1")
  (field, text) =
    each(("Unacceptable rot (%)", "6.5"), ("Tonnes in bin 1", "8.5"), ("Lot name", "Hill"))
  other.visit("/?edit=1")
  other.type(field, text)
  other.click("Save")
  tab.type("Name of bin 1", "Door")
  tab.click("Save")
  tab.visit("/?edit=1")
  expect tab.value(field) == text and tab.value("Name of bin 1") == "Door"
}

test "a rate that's out of range is refused, and the range is given" {
  tab = open_tab("/?show=new")
  tab.type("Lot name", "South")
  tab.type("Acceptable rot (%)", each("0", "80", "some"))
  tab.click("Start cutting")
  expect tab.texts(css("h1, .warning"))
    == ["New lot", "Enter an acceptable rate of rot, from 0.1% to 50%, to one decimal place."]
}

test "a half-filled form asks before it's left" {
  tab = open_tab("/?show=new")
  tab.type("Lot name", "South")
  tab.click("Shed")
  expect tab.browser_messages() == ["Leave without saving this lot?"]
  expect tab.value("Lot name") == "South"
}

test "a save that's refused leaves her typing there to save again" {
  tab = open_lot(inspected([5], "."))
  tab.visit("/?edit=1")
  tab.type("Name of bin 1", "Door")
  save_elsewhere(tab, shed_text([inspected([5], ".r")]), is_heard: false)
  tab.click("Save")
  expect tab.address() == "/?edit=1"
  tab.press_in("Lot name", "enter")
  expect tab.texts(css(".count, .bin h3")) == ["1", "0", "1", "Door"]
}

test "whatever another tab does to a lot, what she has typed in its form stays" {
  set_time_limit(5m)
  tab = open_lot(inspected([5], ""))
  tab.visit("/?edit=1")
  (field, text) = each(
    ("Lot name", "Hill"),
    ("Name of bin 1", "Door"),
    ("Tonnes in bin 1", "8.5"),
    ("Acceptable rot (%)", "1.5"),
  )
  theirs = each(
    shed_text([inspected([5], "r")]),
    shed_text([inspected([6, 7], "")]),
    shed_text([inspected([6, 7], "r")]),
    shed_text([inspected([5], "", plan: Plan { ..usual_plan, acceptable: 2 })]),
    shed_text([inspected([5], "")]).replace("North", "Far End"),
  )
  is_heard = each(true, false)
  tab.type(field, text)
  save_elsewhere(tab, theirs, is_heard: is_heard)
  if not is_heard { tab.click("Save") }
  expect tab.value(field) == text
  expect saved_text(tab) == theirs
}

test "when two tabs have edited a lot, she chooses whose edit stands" {
  tab = open_lot(inspected([5], ""))
  tab.visit("/?edit=1")
  tab.type("Tonnes in bin 1", "8")
  theirs = shed_text([inspected([6], "")])
  save_elsewhere(tab, theirs)
  tab.press("enter")
  expect saved_text(tab) == theirs

  (choice, chosen) =
    each(("Keep my version", inspected([8], "")), ("Drop my changes", inspected([6], "")))
  tab.click(choice)
  tab.click("Save")
  expect saved_text(tab) == shed_text([chosen])
}

test "a name that another tab has just used is refused, and the form stays" {
  tab = open_lot(inspected([5], ""))
  tab.visit(each("/?show=new", "/?edit=1"))
  tab.type("Lot name", "south")
  theirs = shed_text([inspected([5], ""), inspected([5], "rrr")])
  save_elsewhere(tab, theirs, is_heard: false)
  tab.press("enter")
  expect saved_text(tab) == theirs
  expect tab.is_visible("There's already a lot called south.")
}

test "a box of 1.25 tonnes is refused with a reason" {
  tab = open_tab("/?show=new")
  tab.type("Lot name", "South")
  tab.type("Tonnes in bin 2", "1.25")
  tab.click("Start cutting")
  expect tab.texts(css(".danger"))
    == ["Enter the tonnes in Bin 2, from 0.1 to 100,000, to one decimal place."]
}

test "every number that's refused is told the rule that it broke" {
  set_time_limit(120s)
  tab = open_tab("/?show=new")
  tab.type("Lot name", "South")
  (field, range, fineness) = each(
    ("Tonnes in bin 1", "from 0.1 to 100,000", "one decimal place"),
    ("Acceptable rot (%)", "from 0.1% to 50%", "one decimal place"),
    ("Unacceptable rot (%)", "from 0.1% to 50%", "one decimal place"),
    ("Risk of shipping a good lot (%)", "from 1% to 25%", "whole number"),
    ("Risk of keeping a bad lot (%)", "from 1% to 25%", "whole number"),
    ("Sample limit (potatoes)", "from 3 to 500", "whole number"),
  )
  for (number, rule) in [("0", range), ("200000", range), ("10.25", fineness)] {
    tab.type(field, number)
    tab.press("enter")
    expect tab.has_text(css(".alert"), rule)
  }
}

// Fills in the form for a new lot, and doesn't save it.
fn enter_lot(loads: [Str]) -> BrowserTab {
  tab = open_tab("/?show=new")
  tab.type("Lot name", "North")
  click_times(tab, "Remove bin 2", 2)
  for i, load in loads {
    if i > 0 { tab.click("Add a bin") }
    tab.type("Tonnes in bin {i + 1}", load)
  }

  tab
}

const too_unequal = "These bins are too unequal: Bin 2 is the lightest, and Bin 1 is the heaviest. "
  + "Enter small bins together as one, enter a large bin as several sections, or make separate lots."

test "a large bin with 29 small boxes is refused, and her typing stays" {
  set_time_limit(120s)
  tab = enter_lot(List.filled_by(30, i => if i == 0 { "500" } else { "1" }))
  tab.click("Start cutting")
  expect not has_saved(tab)
  expect tab.texts(css(".danger")) == [too_unequal]
  expect ["Lot name", "Tonnes in bin 1", "Tonnes in bin 30"].map(field => tab.value(field))
    == ["North", "500", "1"]
}

test "before the first cut, an edit can't make a bin too light" {
  tab = enter_lot(["500", "29"])
  tab.click("Start cutting")
  tab.visit("/?edit=1")
  tab.type("Tonnes in bin 2", "1")
  tab.click("Save")
  expect tab.texts(css(".danger")) == [too_unequal] and tab.value("Tonnes in bin 2") == "1"
  expect saved_text(tab) == shed_text([inspected([500, 29], "")])
}

test "a lot with too light a bin can't be saved once another tab has started it over" {
  tab = open_lot(inspected([500, 1], "."))
  tab.visit("/?edit=1")
  tab.type("Lot name", "Hill")
  theirs = shed_text([inspected([500, 1], "")])
  save_elsewhere(tab, theirs, is_heard: each(true, false))
  tab.click("Save")
  expect tab.texts(css(".danger")) == [too_unequal]
  expect saved_text(tab) == theirs
}

test "a form that was left open can't bring back a bin that another tab has moved out" {
  set_time_limit(120s)
  text = shed_text([inspected([5, 5], "rrr.")])
  tab = open_saved(text, "/?edit=1")
  tab.type("Lot name", "North End")
  theirs = after_filing(text, [each(:split_off, :left), :stays])
  is_heard = each(true, false)
  save_elsewhere(tab, theirs, is_heard: is_heard)
  if not is_heard { tab.click("Save") }
  expect tab.is_disabled("Save") and not tab.is_visible("Keep my version")
  expect tab.is_visible("Another tab has moved bins out of this lot, so this form can't be saved.")
  expect tab.value("Lot name") == "North End" and saved_text(tab) == theirs

  tab.click("Drop my changes")
  tab.type("Lot name", "North End")
  tab.click("Save")
  expect tab.texts(css("h1, .bin h3")) == ["North End", "Bin 2"]
}

test "a form can still be saved if another tab inspects the lot again with every bin staying" {
  text = shed_text([inspected([5, 5], "rrr.")])
  tab = open_saved(text, "/?edit=1")
  tab.type("Lot name", "North End")
  theirs = after_filing(text, [:stays, :stays])
  save_elsewhere(tab, theirs)
  tab.click("Save")
  expect saved_text(tab) == theirs.replace("North", "North End")
}
