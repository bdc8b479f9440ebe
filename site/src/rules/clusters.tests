import random
import ./example { inspected }

test "Fisher's lady tasting tea gets three cups or more 17 times in 70" {
  expect chance_by_luck(Share { found: 3, of: 4 }, Share { found: 1, of: 4 })
    .is_near(17.0 / 70.0, 1e-12)
}

test "three rotten in one bin and three sound in the other is exactly one in twenty" {
  lot = inspected([5, 5], "...rrr")
  expect cluster_in(lot, 0) is none
  cluster = cluster_in(lot, 1) else panic("there should be a cluster")
  expect cluster.trouble == :rot and cluster.chance.is_near(0.05, 1e-12)
  expect (cluster.here, cluster.elsewhere) == (Share { found: 3, of: 3 }, Share { found: 0, of: 3 })
}

test "bruises cluster by themselves, or together with rot" {
  expect cluster_in(inspected([5, 5, 5], "...bbb..."), 1)?.trouble == :bruising
  expect cluster_in(inspected([5, 5, 5], "...brb..."), 1)?.trouble == :mixed
}

test "there's no cluster with one potato, with even trouble, or with nothing to compare" {
  expect cluster_in(inspected([500, 1], ".".repeat(31) + "r"), 1) is none
  expect cluster_in(inspected([5, 5], "bb.bb.bb.bb."), 0) is none
  expect cluster_in(inspected([5, 5], "rrr"), each(0, 1)) is none
  expect cluster_in(inspected([5, 5], ""), 0) is none
}

test "in evenly troubled lots, fewer than one bin in twenty is named" {
  var rng = random.new(1), named = 0
  for _ in 0..200 {
    var lot = inspected([5, 5, 5, 5, 5], "")
    while lot.verdict() is none {
      lot.record(match rng.below(100) {
        0..=5 => :rotten
        6..=20 => :bruised
        else => :sound
      })
    }

    named += [0, 1, 2, 3, 4].count(bin => cluster_in(lot, bin) is not none)
  }

  expect named < 50
}
