import test_tabs { BrowserTab, css, open_tab }
import ./helpers { choose, open_lot, open_saved, save_elsewhere, saved_text, shed_text }
import ./rules/fixtures { inspected }
import ./rules/plan { Plan, usual_plan }

with test_tabs

// Another tab saves these lots while this one is frozen, so this one still shows the old ones when
// the grower takes her steps.
fn expect_stale_steps_refused(tab: BrowserTab, newest: [Inspection], steps: fn()) {
  save_elsewhere(tab, shed_text(newest), is_heard: false)
  steps()
  expect tab.has_text(css(".toast"), "had just changed, so nothing was done")
  expect saved_text(tab) == shed_text(newest)
}

test "a finding is never recorded against a place that wasn't on screen" {
  tab = open_lot(inspected([5], "."))
  uses_key = each(false, true)
  expect_stale_steps_refused(tab, [inspected([5], ".b")], () => {
    expect tab.is_visible("Middle layer")
    if uses_key { tab.press("r") } else { tab.click("Rotten") }
  })

  // The refusal brings the screen up to date, so the next tap counts.
  expect tab.is_visible("Bottom layer")
  tab.click("Rotten")
  expect saved_text(tab) == shed_text([inspected([5], ".br")])
}

test "an undo never removes a cut that wasn't on screen" {
  tab = open_lot(inspected([5], ".."))
  uses_key = each(false, true)
  expect_stale_steps_refused(tab, [inspected([5], ".r")], () => {
    if uses_key { tab.press("u") } else { tab.click("Undo") }
  })
}

test "a mark is never put on a place that wasn't on screen" {
  tab = open_lot(inspected([20, 20, 20], ".".repeat(9)))
  expect_stale_steps_refused(
    tab,
    [inspected([20, 20, 20], ".".repeat(10))],
    () => tab.click("Can't reach it"),
  )
  expect tab.texts(css(".count")) == ["10", "0", "0"]
}

test "a mark is never taken away from a lot that has changed" {
  tab = open_lot(inspected([5], "x"))
  expect_stale_steps_refused(
    tab,
    [inspected([5], "x.")],
    () => tab.click("Back in reach: Bin 1, top"),
  )
}

test "a cut is refused if another tab has just marked its place" {
  tab = open_lot(inspected([5], "."))
  expect_stale_steps_refused(tab, [inspected([5], ".x")], () => tab.click("Sound"))
}

test "a stale screen isn't told that a layer is the last in reach" {
  tab = open_lot(inspected([5], "xx"))
  expect_stale_steps_refused(tab, [inspected([5], "x")], () => tab.click("Can't reach it"))
  expect tab.count(css(".reach .alert")) == 0
}

test "a stale screen can't raise a limit, or save a form" {
  short = Plan { ..usual_plan, limit: 3 }
  tab = open_lot(inspected([5], "...", plan: short))
  expect_stale_steps_refused(
    tab,
    [inspected([5], "..", plan: short)],
    () => tab.click("Allow 20 more"),
  )

  tab.visit("/?edit=1")
  tab.type("Lot name", "North End")
  expect_stale_steps_refused(tab, [inspected([5, 5], "")], () => tab.click("Save"))
}

test "a tap doesn't bring back a lot that has been deleted" {
  tab = open_saved(shed_text([inspected([5], ""), inspected([5], "")]), "/?lot=2")
  expect_stale_steps_refused(tab, [inspected([5], "")], () => tab.click("Rotten"))
  expect tab.is_visible("That lot isn't in this shed")
}

test "a tap goes to its own lot, and keeps what another tab did to the rest" {
  tab = open_saved(shed_text([inspected([5], ""), inspected([5], "")]), "/?lot=2")
  save_elsewhere(tab, shed_text([inspected([5], "b"), inspected([5], "")]), is_heard: false)
  if each(false, true) { tab.press("r") } else { tab.click("Rotten") }
  expect saved_text(tab) == shed_text([inspected([5], "b"), inspected([5], "r")])
  expect tab.count(css(".toast")) == 0
}

test "deleting a lot never erases cuts that weren't on screen" {
  tab = open_lot(inspected([5], ""))
  choose(tab, "Delete lot")
  expect_stale_steps_refused(tab, [inspected([5], ".br")], () => tab.click("Delete"))
  expect tab.texts(css(".count")) == ["1", "1", "1"]
}

test "emptying the shed deletes nothing if any of its lots has changed" {
  tab = open_saved(shed_text([inspected([5], ""), inspected([5], "")]), "/")
  tab.click("Empty the shed")
  expect_stale_steps_refused(
    tab,
    [inspected([5], ""), inspected([5], "r")],
    () => tab.click("Delete all"),
  )
}

test "emptying the shed spares a lot that another tab adds during the question" {
  tab = open_saved(shed_text([inspected([5], "")]), "/")
  tab.click("Empty the shed")
  save_elsewhere(tab, shed_text([inspected([5], ""), inspected([5], "r")]))
  tab.click("Delete all")
  expect tab.texts(css(".lot h2")) == ["South"]
}

test "the examples never replace a lot that this tab hadn't heard of" {
  tab = open_tab("/")
  save_elsewhere(tab, shed_text([inspected([5], "r")]), is_heard: false)
  tab.click("Try an example shed")
  expect tab.is_visible("North") and tab.is_visible("3 of 5 lots finished")
}

test "the grower is told of a cut that couldn't be saved, and it's saved with the next" {
  tab = open_lot(inspected([5], ""))
  tab.set_storage_full(true)
  tab.click("Rotten")
  expect tab.has_text(css("body"), "Your changes couldn't be saved on this device.")
  tab.set_storage_full(false)
  tab.click("Sound")
  expect saved_text(tab) == shed_text([inspected([5], "r.")])
}

test "a reload asks before it throws away the cut that ended a test" {
  tab = open_lot(inspected([5], "rr"))
  tab.set_storage_full(true)
  tab.click("Rotten")
  tab.reload()
  expect tab.browser_messages() == ["Leave site?"]
}

type Change = cut | undo | raise_limit | start_over | rename | add | delete | empty

fn make(tab: BrowserTab, kind: Change) {
  tab.click("Shed")
  if kind is not :add | :empty {
    tab.click(if kind == :cut { "South" } else { "North" })
  }

  match kind {
    :cut => tab.click("Rotten")
    :undo => tab.click("Undo")
    :raise_limit => tab.click("Allow 20 more")
    :start_over => {
      choose(tab, "Start over")
      tab.click("Erase the cuts")
    }
    :rename | :add => {
      if kind == :add { tab.click("Add a lot") } else { choose(tab, "Edit lot") }
      tab.type("Lot name", "Hill")
      tab.press("enter")
    }
    :delete => {
      choose(tab, "Delete lot")
      tab.click("Delete")
    }
    :empty => {
      tab.click("Empty the shed")
      tab.click("Delete all")
    }
  }
}

// An earlier save has failed too, and she has waved away any notice that lets her.
fn open_with_unsaved(kind: Change) -> BrowserTab {
  undecided = inspected([5], "...", plan: Plan { ..usual_plan, limit: 3 })
  tab = open_saved(shed_text([undecided, inspected([5], "")]), "/?lot=2")
  tab.set_storage_full(true)
  tab.click("Sound")
  if tab.is_visible("Dismiss") { tab.click("Dismiss") }
  make(tab, kind)
  tab
}

test "whatever is unsaved, the page keeps saying so, and only asks before it's really left" {
  set_time_limit(120s)
  tab = open_with_unsaved(each(Change.all))
  for screen in ["Report", "Shed"] {
    tab.click(screen)
    expect tab.has_text(css("body"), "Your changes couldn't be saved on this device.")
  }

  tab.reload()
  expect tab.browser_messages() == ["Leave site?"]
}

test "whatever is unsaved can be saved once there's room, with no further change" {
  set_time_limit(120s)
  tab = open_with_unsaved(each(Change.all))
  tab.click("Shed")
  tab.click("Try again")
  tab.set_storage_full(false)
  tab.click("Try again")
  shown = tab.screen()
  tab.reload()
  expect tab.screen() == shown and tab.browser_messages().is_empty()
}

test "trying again never writes over another tab's cuts, and hers can still be downloaded" {
  tab = open_lot(inspected([5], ""))
  tab.set_storage_full(true)
  tab.click("Rotten")
  tab.set_storage_full(false)
  open_tab("/?lot=1").click("Bruised")
  tab.click("Try again")
  expect saved_text(tab) == shed_text([inspected([5], "b")])
  expect tab.has_text(css("body"), "Your changes couldn't be saved on this device.")
  choose(tab, "Download the cuts")
  expect tab.downloads()[0].text().contains("rotten")
}

test "two lots that were saved under one name can still be cut" {
  twins = shed_text([inspected([5], ""), inspected([5], "")]).replace("South", "North")
  tab = open_saved(twins, "/?lot=2")
  tab.click("Rotten")
  expect tab.texts(css(".count")) == ["0", "0", "1"]
}
