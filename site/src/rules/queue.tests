fn walk(loads: [Load], length: Int, out_of_reach: [Part] = []) -> List<Cut> {
  bins = loads.map(tonnes => Bin { name: "Bin", tonnes })
  var taken = List<Cut>()
  for _ in 0..length {
    part = next_in_turn(bins, taken, out_of_reach)
    taken.push(Cut { part, spot: next_spot(part, taken), finding: :sound })
  }

  taken
}

test "equal bins take turns, with three layers at each stop" {
  stops = walk([5, 5], 7).map(cut => "{cut.part.bin} {cut.part.layer.name}")
  expect stops == ["0 top", "0 middle", "0 bottom", "1 top", "1 middle", "1 bottom", "0 top"]
}

test "a bin gives potatoes in proportion to its weight" {
  taken = walk([10, 60, 30], 90)
  expect [0, 1, 2].map(bin => taken.count(cut => cut.part.bin == bin)) == [9, 54, 27]
}

test "every spot is used before any is used again" {
  expect Set.of(walk([5, 5], 54).map(cut => (cut.part, cut.spot))).size == 54
}

test "the parts without a cut are listed in order" {
  expect unsampled(2, walk([5, 5], 4))
    == [Part { bin: 1, layer: :middle }, Part { bin: 1, layer: :bottom }]
}

test "the next layer down stands in for one that's out of reach, going round to the top" {
  (marked, expected) = each(
    ("top", "middle middle bottom"),
    ("middle", "top bottom bottom"),
    ("bottom", "top middle top"),
    ("top middle", "bottom bottom bottom"),
    ("middle bottom", "top top top"),
    ("top bottom", "middle middle middle"),
  )
  marks =
    Layer.all.filter(layer => marked.contains(layer.name)).map(layer => Part { bin: 0, layer })
  expect walk([5, 5], 6, out_of_reach: marks).map(cut => cut.part.layer.name).join(" ")
    == "{expected} top middle bottom"
}

test "a bin with no layer in reach is passed over, and the others share its stops by weight" {
  taken = walk([10, 60, 30], 36, out_of_reach: Layer.all.map(layer => Part { bin: 1, layer }))
  expect [0, 1, 2].map(bin => taken.count(cut => cut.part.bin == bin)) == [9, 0, 27]
}
