import ./fixtures { inspected }
import ./plan { Plan, usual_plan }
import ./shed { Shed }

fn order_of(shed: Shed) -> List<Text> {
  shipping_order(shed).map(it => "{it.lot_name}, {it.bin.name}: {it.urgency().name}")
}

test "lots leave by verdict, then by rot, then by bruising, and unfinished ones wait" {
  var shed = Shed()
  _ = shed.add("Clean", inspected([5], ".".repeat(31)))
  _ = shed.add("Bruised", inspected([5], "b" + ".".repeat(30)))
  _ = shed.add("Touched", inspected([5], "r" + ".".repeat(45)))
  _ = shed.add("Unfinished", inspected([5], "rr"))
  _ = shed.add("Unsure", inspected([5], "...", plan: Plan { ..usual_plan, limit: 3 }))
  _ = shed.add("Bad", inspected([5], "....rrr"))
  _ = shed.add("Worse", inspected([5], "rrr"))
  expect order_of(shed) == [
    "Worse, Bin 1: now",
    "Bad, Bin 1: now",
    "Unsure, Bin 1: watch",
    "Touched, Bin 1: hold",
    "Bruised, Bin 1: hold",
    "Clean, Bin 1: hold",
  ]
}

test "a lot waits for its last bin to be reached, which then goes by what was found in it" {
  var shed = Shed()
  _ = shed.add("A", inspected([5, 5, 5], "...rrr"))
  _ = shed.add("B", inspected([5, 5, 5], "...rrrb"))
  expect order_of(shed) == ["B, Bin 2: now", "B, Bin 3: now", "B, Bin 1: now"]
}

test "a rot cluster in a kept lot leaves ahead of an undecided lot" {
  var shed = Shed()
  _ = shed.add("Unsure", inspected([5], "r..", plan: Plan { ..usual_plan, limit: 3 }))

  // The small bin's first stop is the sixth, which takes the 16th to 18th potatoes.
  _ = shed.add("Kept", inspected([100, 10], ".".repeat(15) + "rr" + ".".repeat(60)))
  expect order_of(shed) == ["Kept, Bin 2: early", "Unsure, Bin 1: watch", "Kept, Bin 1: hold"]
}

test "two lots that tie leave one after the other, and aren't mixed" {
  var shed = Shed()
  for name in ["A", "B"] { _ = shed.add(name, inspected([5, 5], "...rrr")) }

  expect order_of(shed) == ["A, Bin 2: now", "A, Bin 1: now", "B, Bin 2: now", "B, Bin 1: now"]
}

test "a removed lot leaves the order, and its id isn't used again" {
  var shed = Shed()
  first = shed.add("A", inspected([5], "rrr"))
  expect shed.remove([shed.lots[0]])
  expect order_of(shed).is_empty()
  expect shed.add("B", inspected([5], "")) != first
}
