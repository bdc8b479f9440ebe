import test_tabs { css }
import ../helpers { click_times, named_place, open_lot, open_saved, shed_text }
import ../rules/fixtures { inspected }
import ../rules/plan { Plan, usual_plan }

with test_tabs

test "the shed and the report say that a lot is held up, with its rot and what it's waiting for" {
  tab = open_lot(inspected([20, 20, 20], ""))
  click_times(tab, "Rotten", 4)
  click_times(tab, "Can't reach it", 3)
  tab.click("Shed")
  expect tab.texts(css(".lot :is(.tag, .note)"))
    == ["Held up", "3 bins · 60 t · 4 rotten in 4 potatoes"]
  tab.click("Report")
  expect not tab.is_visible("Carry on cutting")
  tab.set_printing(each(false, true))
  expect tab.texts(css(".unfinished :is(h3, .tag, p)")) == [
    "North",
    "Held up",
    "4 rotten in 4 potatoes",
    "Out of reach: Bin 3, top layer, and 2 more parts",
    "Dated 1 March 2027",
  ]
}

test "Next lot and Carry on cutting pass over a lot that's held up" {
  set_time_limit(120s)
  fresh = inspected([20, 20, 20], "")
  tab = open_saved(shed_text([inspected([20, 20, 20], "rrrr xxx"), fresh, fresh]), "/?lot=3")
  click_times(tab, "Rotten", 5)
  tab.click("Next lot")
  expect tab.texts(css("h1")) == ["South"]
  tab.click("Report")
  tab.click("Carry on cutting")
  expect tab.texts(css("h1")) == ["South"]

  click_times(tab, "Rotten", 5)
  expect not tab.is_visible("Next lot")
  tab.click("See the report")
  expect not tab.is_visible("Carry on cutting")
}

test "whatever an unfinished lot is waiting for, the shed and the report agree with its screen" {
  set_time_limit(120s)
  inspection = each(
    inspected([20, 20], "xxx"),
    inspected([20, 20], "x r.."),
    inspected([20, 20], "xx rrr"),
    inspected([20, 20], "xxx rrr"),
    inspected([20, 20], "x" + ".".repeat(31)),
    inspected([20, 20], "xx r...", plan: Plan { ..usual_plan, limit: 6 }),
  )
  tab = open_lot(inspection)
  tags: List<Text> = if tab.is_disabled("Sound") { ["Held up"] } else { [] }
  waiting_for = tab.texts(css(".held-up p")).filter(text => text.starts_with("Out of reach"))
  tab.click("Shed")
  expect tab.texts(css(".lot .tag")) == [tags.first() else "In progress"]
  [card] = tab.texts(css(".lot .note")) else panic("there should be one lot")

  tab.click("Report")
  expect tab.texts(css(".unfinished .tag")) == tags
  expect tab.is_visible("Carry on cutting") == tags.is_empty()
  expect tab.texts(css(".unfinished p:not(.dates)"))
    == [card.replace("2 bins · 40 t · ", "")] + waiting_for
}

test "a lot whose hold-up is undone is in progress, even if its outlook is to be held up again" {
  set_time_limit(120s)
  tab = open_lot(inspected([20, 20, 20], ""))
  click_times(tab, "Rotten", 4)
  click_times(tab, "Can't reach it", 3)
  expect tab.is_visible("Held up")
  for place in ["Bin 2, Top layer", "Bin 1, Bottom layer"] {
    tab.click("Undo")
    expect named_place(tab) == place
    tab.click("Shed")
    expect tab.texts(css(".lot .tag")) == ["In progress"]
    tab.click("North")
  }

  expect tab.texts(css(".outlook dd")) == ["Held up after 59 more", "Held up after 2 more"]
  tab.click("Report")
  expect tab.is_visible("Carry on cutting")
}
