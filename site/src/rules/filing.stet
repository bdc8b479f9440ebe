// A finished inspection as it's kept in a lot's history, with where each of its bins went.
import json { Json }
import unicode
import ./inspection { Inspection }
import ./queue { Bin }

pub table Fate | label: Str {
  stays        | "Stays"
  split_off    | "Split off"
  left         | "Has left the shed"
}

// No method changes one of these.
pub type Filed {
  pub readonly inspection: Inspection,
  // There's one for each bin, in the same order.
  pub readonly fates: List<Fate>,
  // The name that the new lot was given. That lot may since have been renamed or deleted.
  pub readonly split_to: Text?,
}
  claim @inspection.verdict() is not none and @fates.size == @inspection.bins.size
  claim (@split_to is not none) == @fates.has(:split_off)

pub Filed is Json

pub fn Filed.new(inspection: Inspection, fates: [Fate], new_name: Str) -> Filed {
  require inspection.verdict() is not none and fates.size == inspection.bins.size
  claim result.inspection == inspection and result.fates == fates

  split_to: Text? = if fates.has(:split_off) { unicode.trim(new_name) } else { none }
  Filed { inspection, fates, split_to }
}

pub fn Filed.bins(self, fate: Fate) -> List<Bin> {
  claim result
    == range_list(0, @fates.size).filter(i => @fates[i] == fate).map(i => @inspection.bins[i])
  claim result.is_empty() == not @fates.has(fate)
  claim every bin: Bin {
    result.count(other => other == bin) == times_sent(self, bin, fate, @fates.size)
  }

  var bins = List<Bin>()
  for i, bin in @inspection.bins {
    if @fates[i] == fate { bins.push(bin) }
  }

  bins
}

// No bin is lost, and none is in two places.
pub proof fn every_bin_has_one_place(filed: Filed, bin: Bin) {
  claim filed.inspection.bins.count(other => other == bin)
    == filed.bins(:stays).count(other => other == bin)
      + filed.bins(:split_off).count(other => other == bin)
      + filed.bins(:left).count(other => other == bin)

  fates_add_up(filed, bin, filed.fates.size)
}

// How many of the first `end` bins are this one, and had this fate.
spec fn times_sent(filed: Filed, bin: Bin, fate: Fate, end: Int) -> Int {
  range_list(0, end)
    .count(i => filed.fates.get(i) == some(fate) and filed.inspection.bins.get(i) == some(bin))
}

proof fn fates_add_up(filed: Filed, bin: Bin, end: Size) {
  require end <= filed.fates.size
  claim filed.inspection.bins[..end].count(other => other == bin)
    == times_sent(filed, bin, :stays, end)
      + times_sent(filed, bin, :split_off, end)
      + times_sent(filed, bin, :left, end)

  if end > 0 { fates_add_up(filed, bin, end - 1) }
}

// Returns the inspection that the bins with this fate begin, or none if there aren't any.
pub fn Filed.fresh_start(self, fate: Fate) -> Inspection? {
  claim (result is none) == not @fates.has(fate)

  // Nothing that was found before carries over.
  claim if result is some(fresh) {
    fresh.cuts.is_empty() and fresh.date is none and fresh.verdict() is none
  }

  claim if result is some(fresh) { fresh.out_of_reach.is_empty() }

  claim if result is some(fresh) { fresh.plan == @inspection.plan and fresh.bins == @bins(fate) }

  bins = @bins(fate)
  if bins.is_empty() { return none }
  Inspection(@inspection.plan, bins)
}
