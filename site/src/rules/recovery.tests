import ../old_saves/sheds { shed_before_marks }
import ./cuts { Cut, Layer, Part }
import ./example
import ./filing { Fate }
import ./fixtures { first_of_march, inspect_first_again, inspected, shed_with }
import ./queue { Load }

fn example_shed() -> Shed {
  var store = Shed()
  example.add_to(edit store, first_of_march)
  store
}

test "a shed reads back as it was saved" (store: Shed) {
  expect read_shed(json.encode(store)) == store
}

// A generated shed seldom has a history, so this builds one.
test "a history reads back with its marks, and when they were made" (
  steps: List<Bool>,
  fate: Fate,
) {
  findings = steps.map(is_mark => if is_mark { "x" } else { "." }).join("")
  var inspection = inspected([20, 20], findings)
  while inspection.verdict() is none {
    if inspection.out_of_reach.first() is some(part) { inspection.bring_back(part) }
    inspection.record(:rotten, first_of_march)
  }

  var store = shed_with([inspection])
  expect inspect_first_again(edit store, [:stays, fate], "Hill") is none
  expect read_shed(json.encode(store)) == store
}

expect read_shed(json.encode(Shed())) == Shed()
expect read_shed(json.encode(example_shed())) == example_shed()

const first_layout = `{"id":2,"name":"North","inspection":{`
  + `"plan":{"acceptable":3.0,"unacceptable":12.0,"ship_risk":5,"keep_risk":5,"limit":90},`
  + `"bins":[{"name":"Bin 1","tonnes":5.0},{"name":"Bin 2","tonnes":5.0}],`
  + `"cuts":[{"part":{"bin":0,"layer":"top"},"spot":"front_center","finding":"rotten"}]}}`

fn with_id(id: Int) -> Text { first_layout.replace(`"id":2`, "\"id\":{id}") }

fn shed_of(pieces: [Text], next_id: Str) -> Text {
  `{"lots":[` + pieces.join(",") + `],"next_id":` + next_id + `}`
}

// The text is built by hand, so that a new rule on Inspection can't narrow what's tried. A limit
// of 500 has room for any 380 cuts in 40 bins.
test "a saved lot opens with every cut, whatever its bins weigh and wherever it was cut" (
  first: Load,
  others: List<Load>,
  drawn: List<Cut>,
) {
  loads = [first] + others[..min(others.size, 39)]
  made = drawn[..min(drawn.size, 380)].map(cut => Cut {
    ..cut,
    part: Part { ..cut.part, bin: cut.part.bin % loads.size },
  })

  bin_texts = loads.map(load => `{"name":"Bin","tonnes":` + "{load}}")
  cut_texts = made.map(cut => {
    part = `{"bin":` + "{cut.part.bin}" + `,"layer":"` + cut.part.layer.name + `"}`
    `{"part":` + part + `,"spot":"` + cut.spot.name + `","finding":"` + cut.finding.name + `"}`
  })

  start = first_layout.cut_text(`"bins"`).0.replace(`"limit":90`, `"limit":500`)
  text = start + `"bins":[` + bin_texts.join(",") + `],"cuts":[` + cut_texts.join(",") + `]}}`

  [lot] = read_shed(shed_of([text], "3")).lots else panic("the lot should open")
  current = lot.inspection else panic("the lot should be open")
  expect current.bins.map(bin => bin.tonnes) == loads and current.cuts == made
}

test "a lot that's spoiled is set aside whole, and its neighbors are kept" {
  (good, bad) = each(
    (`"limit":90`, `"limit":900`),
    (`"limit":90`, `"limit":5`),
    (`"acceptable":3.0`, `"acceptable":12.0`),
    (`"tonnes":5.0`, `"tonnes":0`),
    (`"bin":0`, `"bin":2`),
    (`"rotten"`, `"green"`),
    (`"cuts"`, `"cats"`),
    (`"inspection"`, `"inspector"`),
    (`"id":2`, `"id":1`),
    (`"id":2`, `"id":9223372036854775807`),
  )
  spoiled = first_layout.replace(good, bad)
  var store = read_shed(shed_of([with_id(1), spoiled, with_id(3)], "7"))
  expect store.lots.map(lot => lot.id) == [1, 3]
  undated = json.encode(inspected([5, 5], "r")).replace(`,"date":"2027-03-01"`, "")
  expect store.lots.all(lot => json.encode(lot.inspection) == undated and lot.history.is_empty())

  expect store.add("New", inspected([5], "")) == 7
  expect read_shed(json.encode(store)).set_aside == [spoiled]
}

test "a spoiled counter loses no lot, and gives out no id that's in use" {
  var store = read_shed(shed_of([with_id(4), with_id(2)], each("4", "-1", "null", `"x"`)))
  expect store.lots.size == 2 and store.set_aside.is_empty()
  expect store.add("New", inspected([5], "")) == 5
}

test "text that has no list of lots is set aside as it is" {
  whole = json.encode(example_shed())
  for text in [whole[..900], whole.replace(`"lots"`, `"lost"`)[..], `{"lots":7}`, "[]", "junk"] {
    store = read_shed(text)
    expect store.lots.is_empty() and store.set_aside == [text]
  }
}

test "damage to the list of what's set aside costs no lot" {
  store = read_shed(`{"set_aside":[7],"lots":[` + first_layout + `]}`)
  expect store.lots.size == 1 and store.set_aside == ["[7]"]
}

test "later damage doesn't push out what was set aside before" {
  var store = read_shed("junk")
  example.add_to(edit store, first_of_march)
  again = read_shed(json.encode(store).replace(`"limit":40`, `"limit":0`))
  expect again.lots == store.lots[..3] and again.set_aside[0] == "junk"
  expect again.set_aside.map(piece => name_in(piece)) == [none, "Church Piece Charlotte"]
}

test "a history that was saved before there were marks still opens" {
  store = read_shed(shed_before_marks)
  expect store.set_aside.is_empty()
  expect store.lots[0].inspections() == [inspected([20, 20], "rrr."), inspected([20], "")]
}

test "a lot is set aside if it marks a bin that it doesn't have, or every layer" {
  (bins, is_readable) = each(("1", true), ("2", false), ("0 1", false))
  marks = bins.split(' ').list().flat_map(bin => {
    Layer.all.map(layer => `{"bin":` + bin + `,"layer":"` + layer.name + `"}`)
  })

  piece = first_layout.replace(`"cuts"`, `"out_of_reach":[` + marks.join(",") + `],"cuts"`)
  expect read_shed(shed_of([piece], "3")).set_aside.is_empty() == is_readable
}
