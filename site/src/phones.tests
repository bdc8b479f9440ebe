// On a phone, the cutting buttons begin in view and stay under her thumb.
import test_tabs { BoundingBox, BrowserTab, css, wait }
import ./helpers { open_saved, shed_text }
import ./rules/example { inspected }
import ./rules/inspection { Inspection }
import ./rules/plan { Plan, usual_plan }

with test_tabs

data Phone { tab: BrowserTab, width: Int, height: Int }

fn open_phone(text: Str, size: (Int, Int)) -> Phone {
  tab = open_saved(text, "/?lot=1")
  tab.resize(size.0, size.1)
  Phone { tab, width: size.0, height: size.1 }
}

fn long_acre(lot: Inspection) -> Text { shed_text([lot]).replace("North", "Long Acre Maris Piper") }

fn Phone.buttons(self) -> List<BoundingBox> { @tab.bounding_boxes(css(".finding")) }

fn is_inside(box: BoundingBox, outer: BoundingBox) -> Bool {
  outer.x <= box.x
    and box.x + box.width <= outer.x + outer.width
    and outer.y <= box.y
    and box.y + box.height <= outer.y + outer.height
}

fn Phone.has_in_view(self, selector: Str) -> Bool {
  window = BoundingBox { x: 0.0, y: 0.0, width: F64(@width), height: F64(@height) }
  @tab.bounding_boxes(css(selector)).all(box => is_inside(box, window))
}

// Her thumb stays where it is, and she's too slow for it to be taken as a double tap.
fn Phone.tap_twice_on_rotten(self) {
  @tab.hover("Rotten")
  for _ in 0..2 {
    @tab.pointer_down()
    @tab.pointer_up()
    wait(2s)
  }
}

test "a second tap on Rotten is counted, though the first brought the warning of unsaved changes" {
  phone = open_phone(shed_text([inspected([20, 20, 20], ".".repeat(9))]), (375, 667))
  phone.tab.set_storage_full(true)
  phone.tap_twice_on_rotten()
  expect phone.tab.texts(css(".count, .mark")) == ["9", "0", "2"]
  expect phone.has_in_view(".unsaved")
}

test "so is one after the first took that warning away" {
  phone = open_phone(shed_text([inspected([20, 20, 20], ".".repeat(8))]), (375, 667))
  before = phone.buttons()
  phone.tab.set_storage_full(true)
  phone.tab.click("Sound")
  expect phone.buttons() == before
  phone.tab.set_storage_full(false)
  phone.tap_twice_on_rotten()
  expect phone.tab.stored(:unsent, "shed")
    == shed_text([inspected([20, 20, 20], ".".repeat(9) + "rr")])
}

fn Phone.expect_steady_through(self, labels: [Str]) {
  expect @has_in_view(".place > *, .finding")
  before = @buttons()
  for label in labels {
    @tab.click(label)
    expect @buttons() == before
  }
}

test "on a small or sideways phone, the buttons begin in view and stay put all the way to a Keep" {
  set_time_limit(120s)
  size = each((320, 568), (667, 375), (844, 390))
  phone = open_phone(long_acre(inspected([20, 20, 20], "")), size)
  taps = [("Rotten", 1), ("Sound", 8), ("Can't reach it", 3), ("Sound", 37)]
  phone.expect_steady_through(taps.flat_map(((label, times)) => List.filled(times, label)))
  expect phone.tab.is_visible("Keep it in storage")
}

test "they stay put on the way to Undecided too" {
  lot = inspected([20, 20, 20], "", plan: Plan { ..usual_plan, limit: 9 })
  phone = open_phone(long_acre(lot), (320, 568))
  phone.expect_steady_through(List.filled_by(9, i => if i == 0 { "Rotten" } else { "Sound" }))
  expect phone.tab.is_visible("Allow 20 more")
}
