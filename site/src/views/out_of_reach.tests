import random
import test_tabs { BrowserTab, css }
import ../helpers {
  after_filing, choose, choose_fates, click_times, open_lot, open_saved, save_elsewhere, shed_text,
}
import ../old_saves/sheds { shed_before_marked_cuts }
import ../rules/cuts { Finding }
import ../rules/fixtures { draw, first_of_march, inspected }
import ../rules/inspection { Inspection, Verdict }
import ../rules/plan { Plan, usual_plan }

with test_tabs

const warning =
  "Some places were out of reach, so the stated risks don't hold. Rot there may have been missed."

fn is_warned(tab: BrowserTab, within: Str) -> Bool { tab.has_text(css(within), warning) }

fn cuts_by_bin(tab: BrowserTab) -> List<Int> {
  [1, 2, 3].map(bin => tab.count(css(".bin:nth-child({bin}) .potato")))
}

fn bring_back_first_bin(tab: BrowserTab) {
  for layer in ["top", "middle", "bottom"] { tab.click("Back in reach: Bin 1, {layer}") }
}

fn keep_without_first_bin() -> BrowserTab {
  tab = open_lot(inspected([20, 20, 20], ""))
  tab.click("Rotten")
  click_times(tab, "Sound", 8)
  click_times(tab, "Can't reach it", 3)
  click_times(tab, "Sound", 37)
  tab
}

test "a Keep that passed over a bin has a warning, even if an earlier version saved it" {
  set_time_limit(120s)
  is_old = each(false, true)
  tab = if is_old {
    open_saved(shed_before_marked_cuts, "/?lot=1")
  } else {
    keep_without_first_bin()
  }

  expect tab.is_visible("Keep it in storage") and cuts_by_bin(tab) == [3, 22, 21]
  expect is_warned(tab, ".outcome")
  tab.click("Report")
  expect is_warned(tab, ".verdict")
  tab.set_printing(true)
  expect is_warned(tab, ".verdict")
}

test "the warning is filed with its verdict, and isn't passed on to the next" {
  set_time_limit(120s)
  is_old = each(false, true)
  tab = if is_old {
    open_saved(shed_before_marked_cuts, "/?lot=1")
  } else {
    keep_without_first_bin()
  }

  tab.click("Inspect again")
  tab.click("Confirm")
  click_times(tab, "Sound", 31)
  expect tab.is_visible("Keep it in storage")
  expect is_warned(tab, ".history") and not is_warned(tab, ".outcome")
  tab.click("Report")
  expect tab.texts(css(".verdict .alert")).is_empty()
  expect tab.texts(css(".last-filed"))
    == ["Last inspection: Keep, 1 March 2027, 1 rotten in 46 potatoes. {warning}"]
}

test "Back in reach doesn't lift the warning, even from cuts that an earlier version saved" {
  inspection = inspected([20, 20, 20], ".".repeat(9) + "xxx" + ".".repeat(21))
  tab = if each(false, true) {
    open_saved(shed_before_marked_cuts, "/?lot=2")
  } else {
    open_lot(inspection)
  }

  bring_back_first_bin(tab)
  tab.click("Sound")
  expect tab.is_visible("Keep it in storage") and cuts_by_bin(tab) == [4, 15, 12]
  expect is_warned(tab, ".outcome")
  tab.reload()
  expect is_warned(tab, ".outcome")
}

test "undoing every cut that was made with a mark lifts the warning" {
  inspection = inspected([20, 20, 20], ".".repeat(9))
  tab = if each(false, true) {
    open_saved(shed_before_marked_cuts, "/?lot=3")
  } else {
    open_lot(inspection)
  }

  for label in ["Can't reach it", "Sound", "Undo", "Back in reach: Bin 1, top"] { tab.click(label) }
  click_times(tab, "Sound", 22)
  expect tab.is_visible("Keep it in storage") and cuts_by_bin(tab) == [12, 10, 9]
  expect not is_warned(tab, "main")
}

test "the warning and the next check go while a raised limit is used, and return with the verdict" {
  set_time_limit(120s)
  tab = open_lot(inspected([20, 20, 20], "", plan: Plan { ..usual_plan, limit: 12 }))
  click_times(tab, "Sound", 9)
  tab.click("Can't reach it")
  click_times(tab, "Sound", 3)
  expect tab.texts(css(".outcome h2")) == ["Undecided"] and is_warned(tab, ".outcome")
  expect tab.is_visible("Next check 8 March 2027")

  tab.click("Allow 20 more")
  expect not is_warned(tab, "main") and not tab.has_text(css("main"), "Next check")
  tab.click("Shed")
  expect tab.texts(css(".lot :is(.tag, .alert, .dates)")) == ["In progress", "Dated 1 March 2027"]

  tab.click("North")
  click_times(tab, "Sound", 19)
  expect tab.is_visible("Keep it in storage") and is_warned(tab, ".outcome")
  expect tab.is_visible("Next check 29 March 2027")
}

fn ship_with_warning() -> BrowserTab {
  tab = open_lot(inspected([20, 20, 20], ""))
  click_times(tab, "Sound", 9)
  tab.click("Can't reach it")
  click_times(tab, "Rotten", 3)
  expect tab.is_visible("Ship it early") and is_warned(tab, ".outcome")
  tab
}

test "the warning outlasts a new name, but not starting over" {
  set_time_limit(120s)
  tab = ship_with_warning()
  choose(tab, "Edit lot")
  tab.type("Lot name", "Hill")
  tab.click("Save")
  expect tab.texts(css("h1")) == ["Hill"] and is_warned(tab, ".outcome")

  choose(tab, "Start over")
  tab.click("Erase the cuts")
  click_times(tab, "Rotten", 5)
  expect tab.is_visible("Ship it early") and not is_warned(tab, "main")
}

test "a closed lot has the warning in its history, and not on its card" {
  set_time_limit(120s)
  tab = ship_with_warning()
  choose_fates(tab, ["Bin 1", "Bin 2", "Bin 3"].map(bin => (bin, "Has left the shed")))
  tab.click("Confirm")
  expect tab.texts(css(".history :is(.tag, .alert)")) == ["Ship", warning]
  tab.click("Shed")
  expect tab.texts(css("hgroup p, .lot :is(.tag, .alert, .due)")) == ["1 lot closed", "Closed"]
  tab.click("Report")
  expect tab.is_disabled("Print")
}

type Step = start_over | mark | undo | bring_back | cut

const steps: List<(Step, Int)> = [
  (:start_over, 1), (:mark, 3), (:undo, 9), (:bring_back, 12), (:cut, 15),
]

// Takes steps at random until there's a verdict. As a slow model, it notes for each cut whether a
// part was out of reach, and returns whether any cut that's left was made so.
fn wander_to_verdict(seed: u16) -> (Inspection, Bool) {
  var rng = random.new(seed), had_marks = List<Bool>()
  var inspection = inspected([20, 20], "", plan: Plan { ..usual_plan, unacceptable: 40, limit: 8 })
  while inspection.verdict() is none {
    match draw(edit rng, steps) {
      :start_over => inspection.start_over()
      :mark => inspection.mark_out_of_reach()
      :undo => inspection.undo()
      :bring_back => if inspection.out_of_reach.first() is some(part) {
        inspection.bring_back(part)
      }
      :cut => {
        had_marks.push(not inspection.out_of_reach.is_empty())
        inspection.record(draw(edit rng, [(Finding.rotten, 1), (:sound, 7)]), first_of_march)
      }
    }

    had_marks.truncate(inspection.cuts.size)
  }

  (inspection, had_marks.has(true))
}

test "an inspection remembers its marked cuts as the model does" (seed: u16) {
  (inspection, had_marks) = wander_to_verdict(seed)
  expect inspection.has_marked_cut() == had_marks
}

test "wherever a verdict is shown, it warns exactly if a cut was made with a mark" {
  set_time_limit(120s)
  (verdict, had_marks) = (each(Verdict.all), each(false, true))
  drawn = List.filled_by(100, seed => wander_to_verdict(u16(seed)))
  (inspection, _) = drawn.first_where(it => it.0.verdict() == verdict and it.1 == had_marks)
    else panic("some seed should end that way")
  text = shed_text([inspection])
  tab = open_saved(text, "/")
  for screen in ["Report", "Shed", "North"] {
    tab.click(screen)
    expect is_warned(tab, "main") == had_marks
  }

  save_elsewhere(tab, after_filing(text, [:stays, :stays]))
  expect is_warned(tab, ".history") == had_marks
  tab.click("Report")
  expect is_warned(tab, ".last-filed") == had_marks
}
