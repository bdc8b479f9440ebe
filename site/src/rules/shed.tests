import ./fixtures { inspect_first_again, inspected, shed_with }
import ./plan { Plan, usual_plan }
import ./queue { Load }
import ./recovery { read_shed }

// This is "South", which is there to be left alone and to have its name in use.
const neighbor = inspected([5], "r")

fn bins_of(lot: Lot) -> List<Text> {
  current = lot.inspection else return []
  current.bins.map(bin => "{bin.name}: {bin.tonnes}")
}

test "each bin goes where it's sent, in order, under the plan as it stood" {
  terms = Plan { ..usual_plan, acceptable: 2, limit: 15 }
  var before = inspected([5, 6, 7, 8, 9], "rrr....", plan: terms)
  before.raise_limit(35)
  var store = shed_with([before, neighbor])
  expect inspect_first_again(edit store, [:split_off, :stays, :left, :stays, :split_off], " Hill ")
    is none

  [north, south, hill] = store.lots else panic("there should be three lots")
  expect [north.name, south.name, hill.name] == ["North", "South", "Hill"]
  expect bins_of(north) == ["Bin 2: 6.0", "Bin 4: 8.0"]
  expect bins_of(hill) == ["Bin 1: 5.0", "Bin 5: 9.0"]
  for lot in [north, hill] { expect lot.inspection?.plan == Plan { ..terms, limit: 35 } }
  expect north.history.map(filed => filed.inspection) == [before] and hill.history.is_empty()
}

test "a lot closes if no bin stays, and its name is still in use" {
  var store = shed_with([inspected([5, 5], "rrr."), neighbor])
  expect inspect_first_again(edit store, [:split_off, :split_off], "north") == :name_in_use
  expect inspect_first_again(edit store, [:left, :split_off], "Hill") is none
  expect store.lots[0].inspection is none and store.lots[0].state() == :closed
  expect store.add("North", inspected([5], "")) is none
}

test "a name matters only if a bin is split off, and then it can't be blank" {
  var store = shed_with([inspected([5, 5], "rrr."), neighbor])
  expect inspect_first_again(edit store, [:stays, :split_off], each("", "  ", "\u{a0}")) == :no_name
  expect inspect_first_again(edit store, [:stays, :left], "South") is none
  expect store.lots.size == 2 and store.lots[0].history[0].split_to is none
}

test "bins that have left can be as unequal as they like" {
  var store = shed_with([inspected([500, 1, 5], "rrr.."), neighbor])
  expect inspect_first_again(edit store, [:stays, :stays, :left], "") is some(:light_bin(:stays, _))
  expect inspect_first_again(edit store, [:split_off, :split_off, :stays], "Hill")
    is some(:light_bin(:split_off, _))
  expect inspect_first_again(edit store, [:left, :left, :stays], "") is none
}

type Choices = List<(Load, Fate)> where 1 <= it.size <= 12

test "whatever she chooses, no crop is lost or made up, and the shed reads back" (
  choices: Choices,
) {
  before = shed_with([inspected(choices.map(choice => choice.0), "r".repeat(20)), neighbor])
  var store = copy before
  if inspect_first_again(edit store, choices.map(choice => choice.1), "Hill") is not none {
    expect store == before
    return
  }

  gone = choices.filter(choice => choice.1 == :left).sum(choice => choice.0.units)
  expect tenths_in(store) + gone == tenths_in(before)
  expect read_shed(json.encode(store)) == store
}

fn tenths_in(store: Shed) -> Int { store.lots.sum(lot => lot.inspection?.tonnes().units else 0) }

test "a lot whose history is spoiled is set aside whole" {
  var store = shed_with([inspected([5, 5], "rrr."), neighbor])
  expect inspect_first_again(edit store, [:stays, :split_off], "Hill") is none
  (good, bad) = each(
    (`["stays","split_off"]`, `["split_off"]`),
    (`["stays","split_off"]`, `["left","split_off"]`),
    (`"split_to"`, `"spilt_to"`),
    (`"finding":"sound"`, `"finding":"green"`),
    (`"acceptable":3.0`, `"acceptable":11.0`),
  )
  read = read_shed(json.encode(store).replace(good, bad))
  expect read.lots.map(lot => lot.name) == ["South", "Hill"] and read.set_aside.size == 1
}
