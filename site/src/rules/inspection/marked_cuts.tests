import ../fixtures { inspected }

fn saved_count(inspection: Inspection) -> Int? {
  saved = json.parse(json.encode(inspection)) catch _ { panic("it should be JSON") }
  saved.at("before_marks").as_int()
}

test "no count is saved until the marks first change" {
  expect saved_count(inspected([20, 20], "...")) is none
  expect saved_count(inspected([20, 20], "... x ..")) == 3
}

test "the saved count follows the cuts until one is made with a mark, and starting over drops it" {
  var inspection = inspected([20, 20], ".. x")
  inspection.bring_back(Part { bin: 0, layer: :bottom })
  inspection.add_cut(:sound)
  expect saved_count(inspection) == 3
  inspection.mark_out_of_reach()
  inspection.add_cut(:sound)
  expect saved_count(inspection) == 3 and inspection.has_marked_cut()
  for _ in 0..2 { inspection.undo() }
  expect saved_count(inspection) == 2 and not inspection.has_marked_cut()
  inspection.start_over()
  expect saved_count(inspection) is none
}
