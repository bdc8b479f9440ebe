expect name_after("Box 17") == "Box 18"
expect name_after("Ø-009") == "Ø-010"
expect name_after("By the door") == "Bin 1"

test "an added bin never repeats a name or an id" (names: List<Text>) {
  var draft = Draft.of("", names.map(name => Bin { name, tonnes: 1 }), usual_plan)
  draft.add_bin()
  added = draft.bins[names.size]
  expect draft.bins.count(bin => bin.name == added.name or bin.id == added.id) == 1
}

test "any draft either gives a lot with its own figures, or says what's wrong" (draft: Draft) {
  (_, inspection) = draft.finish([]) catch problem {
    expect problem.message.ends_with(".")
    return
  }

  expect Draft { ..Draft.of(draft.name, [], inspection.plan), bins: draft.bins } == draft
  expect inspection.bins.map(bin => some(bin.tonnes)) == draft.bins.map(bin => bin.tonnes)
}

test "the limit has to leave room for every part" {
  draft = Draft.after([])
  expect Draft { ..draft, limit: 8 }.plan() fails Problem { .. }
  expect Draft { ..draft, limit: 9 }.plan().limit == 9
}

fn problem_with(loads: [Load]) -> Text? {
  bins = List.filled_by(loads.size, i => Bin { name: "Bin {i + 1}", tonnes: loads[i] })
  Draft.of("North", bins, usual_plan).problem([])
}

test "a bin is too light only if it's under both half the heaviest and 5% of the lot" {
  twenty = List<Load>.filled(20, 20)
  expect problem_with([19, 1]) is none and problem_with([19.1, 1]) is not none
  expect problem_with(twenty + [10]) is none and problem_with(twenty + [9.9]) is not none
  expect problem_with([20, 20, 8]) is none and problem_with([0.1]) is none
}

test "a refusal names the first of the lightest bins, and the first of the heaviest" {
  message = problem_with([2, 400, 1, 500, 1, 500]) else panic("it should be refused")
  expect message.contains("Bin 3 is the lightest, and Bin 4 is the heaviest.")
}
