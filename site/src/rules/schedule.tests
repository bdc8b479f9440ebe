import ./fixtures { inspected }
import ./plan { Plan, usual_plan }

fn day(text: Str) -> Date { Date.parse(text) else panic("it should be a date") }

test "a rot cluster brings a kept lot's next check forward, whichever bin it's in" {
  findings = each("rrr" + ".".repeat(73), ".".repeat(3) + "rrr" + ".".repeat(70))
  inspection = inspected(List.filled(20, 20), findings)
  expect inspection.verdict() == :keep and when_due(inspection) == :next_check(day("2027-03-08"))
}

test "a cluster that's only of rot and bruises together doesn't bring the next check forward" {
  inspection = inspected([5, 5, 5, 5, 5, 5], "rb" + ".".repeat(50))
  expect inspection.verdict() == :keep and cluster_in(inspection, 0)?.trouble == :mixed
  expect when_due(inspection) == :next_check(day("2027-03-29"))
}

test "the days are counted across a leap day and a new year" {
  (cut_on, next) = each(("2028-02-10", "2028-03-09"), ("2027-12-20", "2028-01-17"))
  expect when_due(inspected([5], ".".repeat(31), day: day(cut_on))) == :next_check(day(next))
}

test "a next check that's past the end of the calendar never comes" {
  expect when_due(inspected([5], ".".repeat(31), day: day("9999-12-31"))) is none
}

test "raising an undecided lot's limit doesn't put off the day that it's due" {
  var inspection = inspected([5], "...", plan: Plan { ..usual_plan, limit: 3 })
  expect when_due(inspection) == :next_check(day("2027-03-08"))
  inspection.raise_limit(23)
  expect inspection.verdict() is none
    and when_due(inspection) == :if_still_unfinished(day("2027-03-08"))
}
