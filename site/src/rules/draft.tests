expect name_after("Box 17") == "Box 18"
expect name_after("Ø-009") == "Ø-010"
expect name_after("By the door") == "Bin 1"

test "an added bin never repeats a name or an id" (names: List<Text>) {
  var draft = Draft.of("", names.map(name => Bin { name, tonnes: 1 }), usual_plan)
  draft.add_bin()
  added = draft.bins[names.size]
  expect draft.bins.count(bin => bin.name == added.name or bin.id == added.id) == 1
}

test "any draft either gives a lot with its own figures, or says what's wrong" (draft: Draft) {
  (_, lot) = draft.finish([]) catch problem {
    expect problem.message.ends_with(".")
    return
  }

  expect Draft { ..Draft.of(draft.name, [], lot.plan), bins: draft.bins } == draft
  expect lot.bins.map(bin => some(bin.tonnes)) == draft.bins.map(bin => bin.tonnes)
}

test "the limit has to leave room for every part" {
  draft = Draft.after([])
  expect Draft { ..draft, limit: 8 }.plan() fails Problem { .. }
  expect Draft { ..draft, limit: 9 }.plan().limit == 9
}
