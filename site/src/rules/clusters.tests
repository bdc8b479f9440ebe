import random
import ./fixtures { draw, first_of_march, inspected }
import ./plan { Plan }

test "Fisher's lady tasting tea gets three cups or more 17 times in 70" {
  expect chance_by_luck(Share { found: 3, of: 4 }, Share { found: 1, of: 4 })
    .is_near(17.0 / 70.0, 1e-12)
}

test "three rotten in one bin and three sound in the other is exactly one in twenty" {
  inspection = inspected([5, 5], "...rrr")
  expect cluster_in(inspection, 0) is none
  cluster = cluster_in(inspection, 1) else panic("there should be a cluster")
  expect cluster.trouble == :rot and cluster.chance.is_near(0.05, 1e-12)
  expect (cluster.here, cluster.elsewhere) == (Share { found: 3, of: 3 }, Share { found: 0, of: 3 })
}

test "bruises cluster by themselves, or together with rot" {
  expect cluster_in(inspected([5, 5, 5], "...bbb..."), 1)?.trouble == :bruising
  expect cluster_in(inspected([5, 5, 5], "...brb..."), 1)?.trouble == :mixed
}

test "there's no cluster with one potato, with even trouble, or with nothing to compare" {
  expect cluster_in(inspected([500, 1], ".".repeat(31) + "r"), 1) is none
  expect cluster_in(inspected([5, 5], "bb.bb.bb.bb."), 0) is none
  expect cluster_in(inspected([5, 5], "rrr"), each(0, 1)) is none
  expect cluster_in(inspected([5, 5], ""), 0) is none
}

test "in evenly troubled lots, fewer than one bin in twenty is named" {
  var rng = random.new(1), named = 0
  for _ in 0..200 {
    var inspection = inspected([5, 5, 5, 5, 5], "")
    while inspection.verdict() is none {
      finding = draw(edit rng, [(Finding.rotten, 6), (:bruised, 15), (:sound, 79)])
      inspection.record(finding, first_of_march)
    }

    named += [0, 1, 2, 3, 4].count(bin => cluster_in(inspection, bin) is not none)
  }

  expect named < 50
}

// Its rates are so close that no verdict stops these tests' cuts from being recorded.
const slow_plan = Plan {
  acceptable: 49.9,
  unacceptable: 50,
  ship_risk: 1,
  keep_risk: 1,
  limit: 500,
}

fn choices(of: Int, chosen: Int) -> Int {
  var ways = 1
  for i in 0..chosen { ways = ways * (of - i) / (i + 1) }

  ways
}

// The README's rule, by counting the ways that the bin's potatoes could be drawn from all of them.
fn stands_out(inspection: Inspection, bin: Size, findings: [Finding]) -> Bool {
  troubled = inspection.cuts.filter(cut => findings.has(cut.finding))
  drawn = inspection.cuts.count(cut => cut.part.bin == bin)
  found = troubled.count(cut => cut.part.bin == bin)
  var as_bad = 0
  for n in found..=drawn {
    as_bad += choices(troubled.size, n) * choices(inspection.cuts.size - troubled.size, drawn - n)
  }

  found >= 2 and as_bad * 20 <= choices(inspection.cuts.size, drawn)
}

// Two equal bins, where the first few potatoes from each are rotten.
fn two_bins(cut_count: Int, rotten: [Int]) -> Inspection {
  var inspection = inspected([5, 5], "", plan: slow_plan)
  while inspection.cuts.size < cut_count and inspection.next_place() is some(place) {
    bin = place.part.bin
    inspection.record(
      if inspection.counts_in(bin).rotten < rotten[bin] { :rotten } else { :sound },
      first_of_march,
    )
  }

  inspection
}

// The closest of these on each side of the threshold are 0.04981 and 0.05003.
test "a cluster needs a chance of 1 in 20 or less, in every small pair of bins" {
  cut_count = each(1..=36)
  all_sound = two_bins(cut_count, [0, 0])
  for here in 0..=all_sound.counts_in(0).sound {
    for elsewhere in 0..=all_sound.counts_in(1).sound {
      inspection = two_bins(cut_count, [here, elsewhere])
      expect (cluster_in(inspection, 0) is not none) == stands_out(inspection, 0, [:rotten])
    }
  }
}

// Worked out in exact fractions, the two chances are 0.0539 and 0.0448.
test "the largest lot has the same threshold" {
  expect cluster_in(two_bins(500, [140, 120]), 0) is none
  expect cluster_in(two_bins(500, [141, 120]), 0)?.trouble == :rot
}

test "a bin is named for rot first, then bruises, and then the two together" {
  var rng = random.new(1), seen = Set<Trouble?>()
  for _ in 0..500 {
    var inspection = inspected([5, 10, 20], "", plan: slow_plan)
    for _ in 0..rng.below(46) {
      // Trouble is common in the middle bin, and rare in the others.
      is_prone = inspection.next_place()?.part.bin == 1 or rng.below(8) == 0
      inspection.record(if is_prone { Finding.all[rng.below(3)] } else { :sound }, first_of_march)
    }

    for bin in 0..3 {
      expected: Trouble? = if stands_out(inspection, bin, [:rotten]) {
        :rot
      } else if stands_out(inspection, bin, [:bruised]) {
        :bruising
      } else if stands_out(inspection, bin, [:rotten, :bruised]) {
        :mixed
      } else {
        none
      }

      expect cluster_in(inspection, bin)?.trouble == expected
      seen.add(expected)
    }
  }

  expect seen.size == 4
}
