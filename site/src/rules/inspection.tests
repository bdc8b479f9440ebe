import random
import ./fixtures { draw, first_of_march, inspected }
import ./plan { usual_plan }
import ./queue { Load }

test "a clean lot is kept at the 31st potato, and bruises don't count against it" {
  expect inspected([5, 5], ".".repeat(30)).verdict() is none
  expect inspected([5, 5], ".".repeat(31)).verdict() == :keep
  expect inspected([5, 5], "b".repeat(31)).verdict() == :keep
}

test "rot ships a lot as soon as every bin has had a cut, and later cuts are refused" {
  (inspection, length) = each((inspected([5], "rrr..."), 3), (inspected([5, 5], "rrr..."), 4))
  expect inspection.verdict() == :ship
    and inspection.cuts.size == length
    and inspection.next_place() is none
}

test "past the ship line, bins are visited as they're listed, and not by weight" {
  inspection = inspected([10, 20, 15], "rrr..")
  expect inspection.cuts.map(cut => cut.part.bin) == [1, 1, 1, 0, 2]
    and inspection.verdict() == :ship
}

test "when the other bins bring a lot back from the ship line, the usual order takes over" {
  inspection = inspected(List.filled(20, 20), "rrr" + ".".repeat(13))
  expect inspection.cuts[3..].map(cut => cut.part)
    == List.filled_by(13, i => Part { bin: i + 1, layer: :top })
  expect inspection.zone() == :between

  // Bin 1 has had its stop, so it's Bin 2's turn, and that has only had its top cut.
  expect inspection.next_place()?.part == Part { bin: 1, layer: :middle }
}

test "past the ship line, an uncut bin goes first even when the limit only just has room" {
  tight = Plan { ..usual_plan, acceptable: 1, unacceptable: 20, limit: 9 }
  var inspection = inspected([20, 20, 20], "r", plan: tight)
  expect inspection.zone() == :ship
    and inspection.next_place()?.part == Part { bin: 1, layer: :top }
  inspection.record(:sound, first_of_march)
  expect inspection.next_place()?.part == Part { bin: 0, layer: :middle }
  for _ in 0..7 { inspection.record(:sound, first_of_march) }

  expect inspection.verdict() == :undecided
    and inspection.cuts.size == 9
    and inspection.unsampled().is_empty()
}

test "a small bin holds up a keep until all its layers are sampled" {
  var inspection = inspected([500, 1], ".".repeat(31))
  expect inspection.zone() == :keep
  for layer in Layer.all {
    expect inspection.next_place()?.part == Part { bin: 1, layer }
    inspection.record(:sound, first_of_march)
  }

  expect inspection.verdict() == :keep
}

test "rot in the last part takes a lot back from the keep line" {
  inspection = inspected([500, 1], ".".repeat(33) + "r")
  expect inspection.zone() == :between and inspection.verdict() is none
}

test "the last cuts before the limit go to the parts that were missed" {
  inspection = inspected([500, 1], ".".repeat(10), plan: Plan { ..usual_plan, limit: 10 })
  expect inspection.counts_in(1).total() == 3 and inspection.verdict() == :undecided
}

test "a line that's reached on the last cut gives its verdict" {
  expect inspected([5], ".".repeat(31), plan: Plan { ..usual_plan, limit: 31 }).verdict() == :keep
  expect inspected([5], "rrr", plan: Plan { ..usual_plan, limit: 3 }).verdict() == :ship
}

test "an undecided lot goes on when its limit is raised" {
  var inspection = inspected([5], ".".repeat(30), plan: Plan { ..usual_plan, limit: 30 })
  expect inspection.verdict() == :undecided
  inspection.raise_limit(50)
  expect inspection.run_of(:sound) == (1, :finished(:keep))
  expect inspection.run_of(:rotten) == (5, :finished(:ship))
}

test "after the first cut, a revision changes names and nothing else" {
  var inspection = inspected([5, 5], "r")
  inspection.revise(inspected([5, 6], "", first_bin: 7))
  expect inspection == inspected([5, 5], "r")
  inspection.revise(inspected([5, 5], "", plan: Plan { ..usual_plan, acceptable: 9 }, first_bin: 7))
  expect inspection == inspected([5, 5], "r", first_bin: 7)
}

test "an undo puts everything back as it was" (first: Load, second: Load, findings: List<Finding>) {
  var inspection = inspected([first, second], "")
  for finding in findings {
    if inspection.verdict() is not none { return }
    before = inspection
    inspection.record(finding, first_of_march)
    expect inspection.counts().count(finding) == before.counts().count(finding) + 1
    inspection.undo()
    expect inspection == before
    inspection.record(finding, first_of_march)
  }
}

test "a run ends when and how it was foretold" (
  first: Load,
  second: Load,
  terms: Plan,
  start: List<Finding>,
  finding: Finding,
) {
  set_time_limit(120s)
  var inspection =
    inspected([first, second], "", plan: Plan { ..terms, limit: max(6, terms.limit) })
  for earlier in start { inspection.record(earlier, first_of_march) }

  foretold = inspection.run_of(finding)
  var length = 0
  while inspection.verdict() is none {
    inspection.record(finding, first_of_march)
    length += 1
  }

  expect length == foretold.0 and inspection.state() == foretold.1
}

const first_top = Part { bin: 0, layer: :top }

test "a layer that was never reached holds up a keep, until it's back and has been sampled" {
  var inspection = inspected([20, 20, 20], "x" + ".".repeat(40))
  expect inspection.cuts.size == 31
    and inspection.verdict() is none
    and inspection.next_place() is none
  inspection.bring_back(first_top)
  expect inspection.next_place()?.part == first_top
  inspection.record(:sound, first_of_march)
  expect inspection.verdict() == :keep
}

test "a layer that was never reached doesn't hold up shipping, but a bin with no cut does" {
  expect inspected([20, 20], "x rrr r").verdict() == :ship
  inspection = inspected([20, 20, 20], "xxx rrr rrr")
  expect inspection.cuts.map(cut => cut.part.bin) == [1, 1, 1, 2]
  expect inspection.verdict() is none and inspection.next_place() is none
}

test "past the ship line, an uncut bin gives its highest layer in reach" {
  inspection = inspected([20, 20, 20], "rrr xx.")
  expect inspection.cuts[3].part == Part { bin: 1, layer: :bottom }
  expect inspection.next_place()?.part == Part { bin: 2, layer: :top }
}

test "the limit keeps room for a layer that was never reached" {
  var inspection = inspected([20], "x" + ".".repeat(9), plan: Plan { ..usual_plan, limit: 6 })
  expect inspection.cuts.size == 5
    and inspection.verdict() is none
    and inspection.next_place() is none
  inspection.bring_back(first_top)
  inspection.record(:sound, first_of_march)
  expect inspection.verdict() == :undecided and inspection.unsampled().is_empty()
}

test "a marked layer whose only cut is undone has to be sampled again" {
  var inspection = inspected([20], "... x")
  for _ in 0..3 { inspection.undo() }
  expect inspection.out_of_reach == [first_top] and inspection.run_of(:sound) == (31, :held_up)
}

// A slow model, from the README's words. With no marks, it's the order from before there were any.
fn modeled_part(inspection: Inspection, marks: [Part]) -> Part? {
  if inspection.verdict() is not none { return none }
  var missed = List<Part>(), due: Part? = none, best = (0, 1)
  for bin in 0..inspection.bins.size {
    here = inspection.cuts.filter(cut => cut.part.bin == bin)
    for layer in Layer.all {
      is_needed = if inspection.zone() == :ship {
        here.is_empty()
      } else {
        here.all(cut => cut.part.layer != layer)
      }

      if is_needed { missed.push(Part { bin, layer }) }
    }

    round = [0, 1, 2].map(down => Part { bin, layer: Layer.all[(here.size + down) % 3] })
    part = round.first_where(it => not marks.has(it)) else continue
    share = (inspection.bins[bin].tonnes.units, 2 * (here.size / 3) + 1)
    if share.0 * best.1 > best.0 * share.1 { (due, best) = (part, share) }
  }

  if inspection.zone() == :between and inspection.cuts.size + missed.size < inspection.plan.limit {
    return due
  }

  missed.first_where(it => not marks.has(it))
}

type Step = cut(Finding) | undo | bring_back | mark

const cutting_steps: List<(Step, Int)> = [(:cut(:rotten), 1), (:undo, 1), (:cut(:sound), 10)]
const marking_steps: List<(Step, Int)> = [(:bring_back, 1), (:mark, 3)]

// Generated lists are too short to reach the lines, so the steps are drawn from a seed.
fn wander(seed: u16, has_marks: Bool, check: fn(Inspection, [Part])) {
  var rng = random.new(seed), loads = List<Load>(), marks = List<Part>()
  weights: List<Load> = [10, 20, 20, 60]
  for _ in 0..=rng.below(4) { loads.push(weights[rng.below(4)]) }

  limit = 3 * loads.size + rng.below(20)
  var inspection = inspected(loads, "", plan: Plan { ..usual_plan, unacceptable: 25, limit })
  steps = if has_marks { cutting_steps + marking_steps } else { cutting_steps }
  for _ in 0..50 {
    match draw(edit rng, steps) {
      :cut(finding) => inspection.record(finding, first_of_march)
      :undo => inspection.undo()
      :bring_back => {
        part = Part { bin: rng.below(loads.size), layer: Layer.all[rng.below(3)] }
        if inspection.verdict() is none { marks.retain(it => it != part) }
        inspection.bring_back(part)
      }
      :mark => {
        if modeled_part(inspection, marks) is some(part) and marks.size < 3 * loads.size - 1 {
          marks.push(part)
        }

        inspection.mark_out_of_reach()
      }
    }

    check(inspection, marks)
  }
}

test "places and marks match a slow model" (seed: u16, has_marks: Bool) {
  set_time_limit(120s)
  wander(seed, has_marks, (inspection, marks) => {
    expect inspection.out_of_reach == marks
      and inspection.next_place()?.part == modeled_part(inspection, marks)
  })
}

test "among marks, a run ends when and how it was foretold" (seed: u16, finding: Finding) {
  set_time_limit(120s)
  wander(seed, true, (inspection, _) => {
    var played = copy inspection
    while played.next_place() is not none { played.record(finding, first_of_march) }

    expect inspection.run_of(finding) == (played.cuts.size - inspection.cuts.size, played.state())
  })
}
