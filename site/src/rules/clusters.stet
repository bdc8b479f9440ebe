// Finds the bins that hold more of a lot's trouble than luck would explain.
import ./cuts { Finding, Tally }
import ./inspection { Inspection }

// These are in order of how much they matter, since a bin is named for the first that fits.
pub table Trouble | label: Str       | adjective: Str {
  rot             | "Rot cluster"    | "rotten"
  bruising        | "Bruise cluster" | "bruised"
  mixed           | "Mixed cluster"  | "rotten or bruised"
}

pub fn Trouble.count(self, counts: Tally) -> Int {
  match self {
    :rot => counts.rotten
    :bruising => counts.bruised
    :mixed => counts.rotten + counts.bruised
  }
}

// So many troubled potatoes, out of so many that were cut.
pub data Share { found: Int, of: Int }

// `chance` is how often an evenly troubled lot would put at least this much in the bin.
pub data Cluster { trouble: Trouble, here: Share, elsewhere: Share, chance: F64 }

// One in twenty, with a little added so that rounding can't exclude exactly that.
const unlikely = 0.05 + 1e-9

fn log_choices(of: Int, chosen: Int) -> F64 {
  F64(of + 1).ln_gamma() - F64(chosen + 1).ln_gamma() - F64(of - chosen + 1).ln_gamma()
}

// This is Fisher's exact test, on one side.
fn chance_by_luck(here: Share, elsewhere: Share) -> F64 {
  found = here.found + elsewhere.found
  all_ways = log_choices(here.of + elsewhere.of, found)
  var chance = 0.0
  for inside in here.found..=min(found, here.of) {
    ways = log_choices(here.of, inside) + log_choices(elsewhere.of, found - inside)
    chance += (ways - all_ways).exp()
  }

  chance
}

spec fn is_troubled(finding: Finding, trouble: Trouble) -> Bool {
  match finding {
    :sound => false
    :bruised => trouble != :rot
    :rotten => trouble != :bruising
  }
}

pub fn cluster_in(inspection: Inspection, bin: Size) -> Cluster? {
  // A bin is never blamed for a single potato, or when it's no worse than the rest of its lot.
  claim if result is some(cluster) {
    cluster.here.found == cluster.trouble.count(inspection.counts_in(bin))
      and cluster.here.found >= 2
      and cluster.here.found * cluster.elsewhere.of > cluster.elsewhere.found * cluster.here.of
  }

  // Its figures are those of the bin's own cuts, and of all the lot's other cuts.
  claim if result is some(cluster) {
    (cuts, trouble) = (inspection.cuts, cluster.trouble)
    cluster.here.of == cuts.count(cut => cut.part.bin == bin)
      and cluster.here.found
        == cuts.count(cut => cut.part.bin == bin and is_troubled(cut.finding, trouble))
      and cluster.here.of + cluster.elsewhere.of == cuts.size
      and cluster.here.found + cluster.elsewhere.found
        == cuts.count(cut => is_troubled(cut.finding, trouble))
  }

  (in_lot, in_bin) = (inspection.counts(), inspection.counts_in(bin))
  for trouble in Trouble.all {
    here = Share { found: trouble.count(in_bin), of: in_bin.total() }
    elsewhere = Share { found: trouble.count(in_lot) - here.found, of: in_lot.total() - here.of }
    is_worse = here.found * elsewhere.of > elsewhere.found * here.of
    if here.found < 2 or not is_worse { continue }
    chance = chance_by_luck(here, elsewhere)
    if chance <= unlikely { return Cluster { trouble, here, elsewhere, chance } }
  }

  none
}

const enough_to_compare = 6

// Rot can end a test so soon that even a wholly rotten bin makes no cluster.
pub fn has_too_few_to_compare(inspection: Inspection) -> Bool {
  if inspection.verdict() != :ship or inspection.bins.size < 2 { return false }
  bins = List.filled_by(inspection.bins.size, bin => bin)
  bins.any(bin => inspection.counts_in(bin).total() < enough_to_compare)
    and bins.all(bin => cluster_in(inspection, bin) is none)
}
