// On a phone, the cutting buttons begin in view and stay under her thumb. Every test of that
// rule is here, and site/steady_buttons.css is what keeps it.
import test_tabs { BoundingBox, BrowserTab, css, open_tab, wait }
import ./helpers { choose, open_example, open_saved, save_elsewhere, saved_text, shed_text }
import ./rules/fixtures { inspected }
import ./rules/inspection { Inspection }
import ./rules/plan { Plan, usual_plan }

with test_tabs

data Phone { tab: BrowserTab, width: Int, height: Int }

fn open_phone(text: Str, size: (Int, Int)) -> Phone {
  tab = open_saved(text, "/?lot=1")
  tab.resize(size.0, size.1)
  Phone { tab, width: size.0, height: size.1 }
}

fn long_acre(inspection: Inspection) -> Text {
  shed_text([inspection]).replace("North", "Long Acre Maris Piper")
}

// These are the longest names that the form takes, in the widest letter.
fn with_long_bin_name(inspection: Inspection) -> Text {
  shed_text([inspection]).replace("Bin 1", "W".repeat(24))
}

fn with_long_names(inspection: Inspection) -> Text {
  with_long_bin_name(inspection).replace("North", "W".repeat(60))
}

fn Phone.buttons(self) -> List<BoundingBox> { @tab.bounding_boxes(css(".finding")) }

fn is_inside(box: BoundingBox, outer: BoundingBox) -> Bool {
  outer.x <= box.x
    and box.x + box.width <= outer.x + outer.width
    and outer.y <= box.y
    and box.y + box.height <= outer.y + outer.height
}

fn Phone.has_in_view(self, selector: Str) -> Bool {
  window = BoundingBox { x: 0.0, y: 0.0, width: F64(@width), height: F64(@height) }
  @tab.bounding_boxes(css(selector)).all(box => is_inside(box, window))
}

fn Phone.expect_bench_in_view(self) {
  expect @has_in_view(".place > *, .finding")
  expect @buttons().all(box => box.y + box.height < F64(@height))
}

// Her thumb stays where it is, and she's too slow for it to be taken as a double tap.
fn Phone.tap_twice_on_rotten(self) {
  @tab.hover("Rotten")
  for _ in 0..2 {
    @tab.pointer_down()
    @tab.pointer_up()
    wait(2s)
  }
}

test "a second tap on Rotten is counted, though the first brought the warning of unsaved changes" {
  phone = open_phone(shed_text([inspected([20, 20, 20], ".".repeat(9))]), (375, 667))
  phone.tab.set_storage_full(true)
  phone.tap_twice_on_rotten()
  expect phone.tab.texts(css(".count, .mark")) == ["9", "0", "2"]
  expect phone.has_in_view(".unsaved")
}

test "a second tap on Rotten is counted, though the first took the warning of unsaved changes away" {
  phone = open_phone(shed_text([inspected([20, 20, 20], ".".repeat(8))]), (375, 667))
  before = phone.buttons()
  phone.tab.set_storage_full(true)
  phone.tab.click("Sound")
  expect phone.buttons() == before
  phone.tab.set_storage_full(false)
  phone.tap_twice_on_rotten()
  expect saved_text(phone.tab) == shed_text([inspected([20, 20, 20], ".".repeat(9) + "rr")])
}

test "the warning of unsaved changes is at the window's foot only while she's cutting" {
  tab = open_example()
  tab.resize(375, 667)
  tab.click("Long Acre Maris Piper")
  tab.set_storage_full(true)
  tab.click("Sound")
  at_foot = tab.bounding_box(css(".unsaved"))
  expect (at_foot.y + at_foot.height).is_near(667.0, 0.5)

  choose(tab, "Edit lot")
  on_form = tab.bounding_box(css(".unsaved"))
  expect on_form.y + on_form.height <= tab.bounding_box(css("h1", text: "Edit lot")).y
  tab.click("Cancel")
  expect tab.bounding_box(css(".unsaved")) == at_foot
}

fn Phone.expect_steady_through(self, taps: [(Str, Int)]) {
  @expect_bench_in_view()
  before = @buttons()
  for (label, times) in taps {
    for _ in 0..times {
      @tab.click(label)
      expect @buttons() == before
    }
  }
}

test "on a small or sideways phone, the buttons begin in view and stay put all the way to a Keep" {
  set_time_limit(120s)
  size = each((320, 568), (667, 375), (844, 390))
  phone = open_phone(long_acre(inspected([20, 20, 20], "")), size)
  phone.expect_steady_through([("Rotten", 1), ("Sound", 8), ("Can't reach it", 3), ("Sound", 37)])
  expect phone.tab.is_visible("Keep it in storage")
}

test "on the smallest phone, the buttons stay put all the way to Undecided" {
  inspection = inspected([20, 20, 20], "", plan: Plan { ..usual_plan, limit: 9 })
  phone = open_phone(long_acre(inspection), (320, 568))
  phone.expect_steady_through([("Rotten", 1), ("Sound", 8)])
  expect phone.tab.is_visible("Allow 20 more")
}

test "the buttons of a lot with one bin stay put when its verdict comes" {
  phone = open_phone(shed_text([inspected([5], ".".repeat(30))]), (360, 700))
  phone.expect_steady_through([("Sound", 1)])
  expect phone.tab.is_visible("Keep it in storage")
}

test "the buttons stay put for the first date, and for an undecided lot's three choices" {
  short = inspected([5], "", plan: Plan { ..usual_plan, limit: 3 })
  phone = open_phone(shed_text([short]), (360, 700))
  phone.expect_steady_through([("Sound", 3)])
  expect phone.tab.is_visible("Allow 20 more") and phone.tab.is_visible("Inspect again")
}

test "the buttons stay put for a mark, its refusal and a hold-up, in a bin with the longest name" {
  size = (each(320, 360, 430), 700)
  phone = open_phone(with_long_bin_name(inspected([5], "")), size)
  before = phone.buttons()
  phone.expect_steady_through([("Can't reach it", 3)])
  expect phone.tab.has_text(css(".stage"), "last layer in reach")
  save_elsewhere(phone.tab, with_long_bin_name(inspected([5], "xx" + ".".repeat(31))))
  expect phone.tab.is_visible("Held up") and phone.buttons() == before
  expect not phone.tab.overflows_horizontally(css("html"))
}

test "the warning of unequal bins leaves the buttons in view" {
  open_phone(shed_text([inspected([500, 1], ".")]), (360, 700)).expect_bench_in_view()
}

test "once she has scrolled, the buttons stay put from bin to bin, and to a hold-up or a verdict" {
  set_time_limit(120s)
  phone = open_phone(long_acre(inspected([20, 20, 20], "")), (320, 568))
  phone.tab.scroll_by(css(".findings"), 0.0, 140.0)
  wait(1s)
  phone.expect_steady_through([("Rotten", 4), ("Can't reach it", 3)])
  expect phone.tab.is_visible("Held up")
  save_elsewhere(phone.tab, long_acre(inspected([20, 20, 20], "")))
  phone.expect_steady_through([("Sound", 9), ("Undo", 2), ("Rotten", 3)])
  expect phone.tab.is_visible("Ship it early")
}

// A shed for each thing that the bench can show. The bins are unequal enough for their warning.
fn every_stage() -> List<Text> {
  inspections = [
    inspected([500, 1], ""),
    inspected([500, 1], "xxx"),
    inspected([500, 1], "rrr"),
    inspected([500, 1], "xxx rrr"),
    inspected([500, 1], "xx" + ".".repeat(40)),
    inspected([500, 1], "x rrr r"),
    inspected([500, 1], "... x" + ".".repeat(40)),
    inspected([500, 1], "r.. x......", plan: Plan { ..usual_plan, limit: 9 }),
  ]

  sheds = inspections.map(with_long_names)
  sheds + [sheds[0].replace(`"set_aside":[]`, `"set_aside":["junk"]`), sheds[0]]
}

fn Phone.expect_uncovered(self, buttons: [BoundingBox], notice: Str) {
  expect @buttons() == buttons and @has_in_view(notice)
  for box in @tab.bounding_boxes(css(notice)) { expect not buttons.any(it => it.overlaps(box)) }
}

test "whatever the lot's screen shows, and however far it's scrolled, the buttons stay put" {
  set_time_limit(120s)
  size = each((320, 568), (375, 667), (430, 932), (667, 375), (932, 430))
  sheds = every_stage()
  phone = open_phone(sheds[0], size)
  tab = phone.tab
  tab.set_reduced_motion(true)
  phone.expect_bench_in_view()

  // She scrolls not at all, into the place, or until the buttons are at the very top.
  top = phone.buttons()[0].y
  distance = each(0.0, 0.6, 0.99) * top
  tab.scroll_by(css(".findings"), 0.0, distance)
  wait(1s)
  buttons = phone.buttons()
  expect buttons[0].y.is_near(top - distance, 1.0)

  for text in sheds {
    save_elsewhere(tab, text)
    expect phone.buttons() == buttons
    stage = tab.bounding_box(css(".stage"))
    expect tab.bounding_boxes(css(".stage > * > *")).all(box => is_inside(box, stage))
  }

  // Another tab keeps getting in first, so each tap is refused with a notice.
  for text in [sheds[1], sheds[0]] {
    save_elsewhere(tab, text, is_heard: false)
    tab.click("Sound")
    phone.expect_uncovered(buttons, ".toast")
  }

  wait(10s)

  tab.set_storage_full(true)
  tab.click("Sound")
  phone.expect_uncovered(buttons, ".unsaved")
  tab.set_storage_full(false)
  tab.click("Try again")
  expect phone.buttons() == buttons and tab.count(css(".unsaved")) == 0
}
