// One lot's test, from its first cut to its verdict. This file has what's recorded, with the
// brief's rule on counts. What follows from that is in its parts.
import json { Json }
import time { Date }
import ./cuts { Cut, Finding, Layer, Part, Spot, Tally, tally }
import ./plan { Limit, Plan, Scale, Zone, max_limit }
import ./queue { Bin, layers_in_bin, max_bins }
import ./state { State }

part inspection/evidence, inspection/verdict, inspection/place, inspection/outlook
part inspection/marks, inspection/marked_cuts

pub type Verdict = keep | ship | undecided
pub data Place { part: Part, spot: Spot }

pub type Inspection {
  pub readonly plan: Plan,
  pub readonly bins: List<Bin>,
  pub readonly cuts: List<Cut>,
  // The day of the first cut. It's none if that was made before the page kept dates.
  pub readonly date: Date? = none,
  // The parts that she has marked, since she can't get at them.
  pub readonly out_of_reach: List<Part> = [],
  // Only inspection/marked_cuts.stet reads or writes this, and says what it means.
  before_marks: Size? = none,
}
  claim @date is none or not @cuts.is_empty()
  claim 1 <= @bins.size <= max_bins and @bins.size * layers_in_bin <= @plan.limit
  claim every cut in @cuts { cut.part.bin < @bins.size }
  claim every part in @out_of_reach { part.bin < @bins.size }
  claim any bin in 0..@bins.size { queue.has_layer_in_reach(bin, @out_of_reach) }
  // The limit is never passed, and always leaves room for the parts that haven't been sampled.
  claim @cuts.size + queue.unsampled(@bins.size, @cuts).size <= @plan.limit
  claim if @before_marks is some(count) { count <= @cuts.size }
  claim every method { remembers_marked_cuts(old self, self) }

pub Inspection is Json

pub fn Inspection.new(plan: Plan, take bins: List<Bin>) -> Inspection {
  require 1 <= bins.size <= max_bins and bins.size * layers_in_bin <= plan.limit
  claim result.plan == plan and result.bins == old bins and result.cuts.is_empty()
  claim result.out_of_reach.is_empty()

  Inspection { plan, bins, cuts: [] }
}

pub fn Inspection.tonnes(self) -> queue.Tonnes { @bins.sum(bin => bin.tonnes) }

pub fn Inspection.counts(self) -> Tally {
  claim every finding: Finding {
    result.count(finding) == @cuts.count(cut => cut.finding == finding)
  }

  tally(@cuts)
}

pub fn Inspection.counts_in(self, bin: Size) -> Tally {
  claim every finding: Finding {
    result.count(finding) == @cuts.count(cut => cut.part.bin == bin and cut.finding == finding)
  }

  tally(@cuts.filter(cut => cut.part.bin == bin))
}

pub fn Inspection.unsampled(self) -> List<Part> { queue.unsampled(@bins.size, @cuts) }

// Returns the positions of the bins that haven't given a potato, in order.
pub fn Inspection.uncut_bins(self) -> List<Int> {
  claim every bin: Int {
    result.has(bin) == (0 <= bin < @bins.size and not has_a_cut(bin, @cuts))
  }

  List.filled_by(@bins.size, bin => bin).filter(bin => @cuts.all(cut => cut.part.bin != bin))
}

spec fn has_a_cut(bin: Int, cuts: [Cut]) -> Bool {
  any cut in cuts { cut.part.bin == bin }
}

// Records what was found at the next place. If there isn't one, it does nothing.
pub fn Inspection.record(edit self, finding: Finding, today: Date) {
  claim match old @next_place() {
    some(place) => @cuts == old @cuts + [Cut { part: place.part, spot: place.spot, finding }]
    none => @cuts == old @cuts
  }

  claim @plan == old @plan and @bins == old @bins and @out_of_reach == old @out_of_reach
  claim @date == if old @cuts.is_empty() { some(today) } else { old @date }
  claim if @cuts.size > old @cuts.size {
    @has_marked_cut() == (old @has_marked_cut() or not @out_of_reach.is_empty())
  }

  is_first = @cuts.is_empty()
  @add_cut(finding)
  if is_first { @date = today }
}

fn Inspection.add_cut(edit self, finding: Finding) {
  place = @next_place() else return

  // Once the limit only just has room, each cut goes to a part that has had none.
  prove @cuts.size + @unsampled().size < @plan.limit or not queue.is_sampled(place.part, @cuts)
  @push_cut(Cut { part: place.part, spot: place.spot, finding })
}

pub fn Inspection.undo(edit self) {
  claim @cuts == (old @cuts)[..max(0, old @cuts.size - 1)]
  claim @plan == old @plan and @bins == old @bins and @out_of_reach == old @out_of_reach
  claim @date == if @cuts.is_empty() { none } else { old @date }

  if @cuts.size == 1 { @date = none }
  @pop_cut()
}

pub fn Inspection.start_over(edit self) {
  claim @cuts.is_empty() and @plan == old @plan and @bins == old @bins
  claim @out_of_reach.is_empty()

  self = Inspection(@plan, @bins)
}

// Takes the bins and the plan of `fresh`. Once cutting has begun, it takes only the bins' names.
pub fn Inspection.revise(edit self, fresh: Inspection) {
  claim @cuts == old @cuts and @date == old @date
  claim if @cuts.size > 0 { @plan == old @plan and @bins.size == old @bins.size }
  claim if @cuts.size > 0 {
    every i, bin in @bins { bin.tonnes == (old @bins)[i].tonnes }
  }

  claim if @cuts.is_empty() { @plan == fresh.plan and @bins == fresh.bins }
  claim if @cuts.is_empty() { @out_of_reach.is_empty() } else { @out_of_reach == old @out_of_reach }
  claim if fresh.bins.map(bin => bin.tonnes) == (old @bins).map(bin => bin.tonnes) {
    @bins == fresh.bins
  }

  if @cuts.is_empty() {
    (@plan, @bins) = (fresh.plan, fresh.bins)
    @out_of_reach.clear()
  } else if fresh.bins.map(bin => bin.tonnes) == @bins.map(bin => bin.tonnes) {
    @bins = fresh.bins
  }
}

// The lines don't depend on the limit, so an undecided test can fairly go on from where it stopped.
pub fn Inspection.raise_limit(edit self, limit: Limit) {
  claim @cuts == old @cuts and @date == old @date and @zone() == old @zone()
  claim @plan == Plan { ..old @plan, limit: max(old @plan.limit, limit) } and @bins == old @bins
  claim @out_of_reach == old @out_of_reach

  @plan.limit = max(@plan.limit, limit)
}
