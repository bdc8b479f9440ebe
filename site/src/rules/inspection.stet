// One lot's test, from its first cut to its verdict. The brief's three rules are claimed here.
import json { Json }
import time { Date }
import ./cuts { Cut, Finding, Layer, Part, Spot, Tally, tally }
import ./plan { Limit, Plan, Scale, Zone, max_limit }
import ./queue { Bin, layers_in_bin, max_bins }
import ./state { State }

pub type Verdict = keep | ship | undecided
pub data Place { part: Part, spot: Spot }

pub type Inspection {
  pub readonly plan: Plan,
  pub readonly bins: List<Bin>,
  pub readonly cuts: List<Cut>,
  // The day of the first cut. It's none if that was made before the page kept dates.
  pub readonly date: Date? = none,
  // The parts that she has marked, since she can't get at them.
  pub readonly out_of_reach: List<Part> = [],
  // What cuts_before_marks returns. It's none until the marks change, and in an older save.
  before_marks: Size? = none,
}
  claim @date is none or not @cuts.is_empty()
  claim 1 <= @bins.size <= max_bins and @bins.size * layers_in_bin <= @plan.limit
  claim every cut in @cuts { cut.part.bin < @bins.size }
  claim every part in @out_of_reach { part.bin < @bins.size }
  claim any bin in 0..@bins.size { queue.has_layer_in_reach(bin, @out_of_reach) }
  // The limit is never passed, and always leaves room for the parts that haven't been sampled.
  claim @cuts.size + queue.unsampled(@bins.size, @cuts).size <= @plan.limit
  claim if @before_marks is some(count) { count <= @cuts.size }
  claim every method { remembers_marked_cuts(old self, self) }

pub Inspection is Json

// A new cut counts as before the marks only if all the others do, and nothing is out of reach.
// Nothing else changes that count, except taking away cuts that are in it.
spec fn remembers_marked_cuts(was: Inspection, now: Inspection) -> Bool {
  now.cuts_before_marks()
    == if was.out_of_reach.is_empty() and was.cuts_before_marks() == was.cuts.size {
      now.cuts.size
    } else {
      min(was.cuts_before_marks(), now.cuts.size)
    }
}

pub fn Inspection.new(plan: Plan, take bins: List<Bin>) -> Inspection {
  require 1 <= bins.size <= max_bins and bins.size * layers_in_bin <= plan.limit
  claim result.plan == plan and result.bins == old bins and result.cuts.is_empty()
  claim result.out_of_reach.is_empty()

  Inspection { plan, bins, cuts: [] }
}

// Returns how many cuts came before the first that was made with a part out of reach. Where that
// wasn't kept, any marks are taken to have been there from the start.
fn Inspection.cuts_before_marks(self) -> Size {
  @before_marks else if @out_of_reach.is_empty() { @cuts.size } else { 0 }
}

// Some cut was made while a part was out of reach, so the cuts aren't a fair draw from the lot.
pub fn Inspection.has_marked_cut(self) -> Bool { @cuts_before_marks() < @cuts.size }

pub fn Inspection.tonnes(self) -> queue.Tonnes { @bins.sum(bin => bin.tonnes) }

pub fn Inspection.counts(self) -> Tally {
  claim every finding: Finding {
    result.count(finding) == @cuts.count(cut => cut.finding == finding)
  }

  tally(@cuts)
}

pub fn Inspection.counts_in(self, bin: Size) -> Tally {
  claim every finding: Finding {
    result.count(finding) == @cuts.count(cut => cut.part.bin == bin and cut.finding == finding)
  }

  tally(@cuts.filter(cut => cut.part.bin == bin))
}

pub fn Inspection.unsampled(self) -> List<Part> { queue.unsampled(@bins.size, @cuts) }

// Returns the positions of the bins that haven't given a potato, in order.
pub fn Inspection.uncut_bins(self) -> List<Int> {
  claim every bin: Int {
    result.has(bin) == (0 <= bin < @bins.size and not has_a_cut(bin, @cuts))
  }

  List.filled_by(@bins.size, bin => bin).filter(bin => @cuts.all(cut => cut.part.bin != bin))
}

spec fn has_a_cut(bin: Int, cuts: [Cut]) -> Bool {
  any cut in cuts { cut.part.bin == bin }
}

// The evidence, cut by cut. A bruise isn't rot, so it weighs the same as a sound potato.
spec fn weighed(cuts: [Cut], scale: Scale) -> Int {
  cuts.sum(cut => match cut.finding {
    :rotten => Int(scale.rot)
    :sound | :bruised => -scale.clean
  })
}

proof fn weighed_by_count(cuts: [Cut], scale: Scale) {
  spec rotten = cuts.count(cut => cut.finding == :rotten)
  claim weighed(cuts, scale) == rotten * scale.rot - (cuts.size - rotten) * scale.clean

  if cuts.size > 0 { weighed_by_count(cuts[..cuts.size - 1], scale) }
}

fn Inspection.evidence(self) -> Int {
  claim result == weighed(@cuts, @plan.scale())

  counts = @counts()
  proof weighed_by_count(@cuts, @plan.scale())
  prove counts.sound + counts.bruised == @cuts.size - counts.rotten
  @plan.scale().evidence(counts.rotten, counts.sound + counts.bruised)
}

pub fn Inspection.zone(self) -> Zone {
  spec scale = @plan.scale()
  claim (result == :ship) == (weighed(@cuts, scale) >= scale.to_ship)
  claim (result == :keep) == (weighed(@cuts, scale) <= -scale.to_keep)

  @plan.scale().zone(@evidence())
}

// Returns the evidence before any cut, and then after each one.
pub fn Inspection.trail(self) -> List<Int> {
  claim result.size == @cuts.size + 1
  claim every n in 0..=@cuts.size { result[n] == weighed(@cuts[..n], @plan.scale()) }

  scale = @plan.scale()
  var trail: List<Int> = [0], rotten = 0
  for i, cut in @cuts {
    invariant rotten * scale.rot - (i - rotten) * scale.clean == weighed(@cuts[..i], scale)
    invariant trail.size == i + 1 and every n in 0..=i { trail[n] == weighed(@cuts[..n], scale) }

    if cut.finding == :rotten { rotten += 1 }
    trail.push(scale.evidence(rotten, i + 1 - rotten))
  }

  trail
}

// Returns none while more potatoes are needed.
pub fn Inspection.verdict(self) -> Verdict? {
  // No lot gets any verdict while one of its bins has had no cut.
  claim if result is not none {
    every bin in 0..@bins.size { has_a_cut(bin, @cuts) }
  }

  // No lot is cleared until every part of it has been sampled.
  claim (result == some(:keep))
    == (@zone() == :keep and every part: Part {
      if part.bin < @bins.size {
        any cut in @cuts { cut.part == part }
      }
    })

  claim (result == some(:ship))
    == (@zone() == :ship and every bin in 0..@bins.size { has_a_cut(bin, @cuts) })

  // Reaching the limit between the lines is undecided, and nothing else is.
  claim (result == some(:undecided)) == (@cuts.size == @plan.limit and @zone() == :between)
  claim if result is none { @cuts.size < @plan.limit }

  // Whatever the plan, no lot is shipped without rot, or kept when rot is all that was found.
  claim if result == some(:ship) { @counts().rotten > 0 }
  claim if result == some(:keep) { @counts().rotten < @cuts.size }

  // A bin with no cut has an unsampled top, for which the limit always leaves room.
  prove every bin in 0..@bins.size {
    has_a_cut(bin, @cuts) or @unsampled().has(Part { bin, layer: :top })
  }

  match @zone() {
    :ship => if @uncut_bins().is_empty() { :ship } else { none }
    :keep => if @unsampled().is_empty() { :keep } else { none }
    :between => if @cuts.size == @plan.limit { :undecided } else { none }
  }
}

// Take two lots that were cut in the same parts, where the second was rotten wherever the first
// was. The second never gets the kinder verdict. So if they differ only in bruises, they get the
// same.
pub proof fn more_rot_never_helps(lot: Inspection, worse: Inspection) {
  require worse.plan == lot.plan and worse.bins.size == lot.bins.size
  require worse.cuts.size == lot.cuts.size
  require every i, cut in lot.cuts {
    worse.cuts[i].part == cut.part and (cut.finding != :rotten or worse.cuts[i].finding == :rotten)
  }

  claim if lot.verdict() == some(:ship) { worse.verdict() == some(:ship) }
  claim if worse.verdict() == some(:keep) { lot.verdict() == some(:keep) }
  claim if (every i, cut in worse.cuts {
    cut.finding != :rotten or lot.cuts[i].finding == :rotten
  }) {
    worse.verdict() == lot.verdict()
  }

  prove lot.evidence() <= worse.evidence()
}

// The bins or parts that have been missed go to the front of the queue once they're all that holds
// up a verdict, or once the limit has only just enough room for them. No other part will do then.
pub fn Inspection.urgent_parts(self) -> List<Part> {
  claim queue.is_in_order(result)
  claim every part: Part {
    result.has(part)
      == (@unsampled().has(part) and match @zone() {
        :ship => not has_a_cut(part.bin, @cuts)
        :keep => true
        :between => @cuts.size + @unsampled().size == @plan.limit
      })
  }

  missed = @unsampled()
  match @zone() {
    :ship => {
      uncut = @uncut_bins()
      missed.filter(part => uncut.has(part.bin))
    }
    :keep => missed
    :between => if @cuts.size + missed.size == @plan.limit { missed } else { [] }
  }
}

// All that the lot still needs is out of reach. A mark never excuses a part from being sampled.
spec fn needs_only_marked_parts(lot: Inspection) -> Bool {
  lot.verdict() is none
    and (lot.zone() != :between or lot.cuts.size + lot.unsampled().size == lot.plan.limit)
    and every part in lot.unsampled() {
      lot.out_of_reach.has(part) or (lot.zone() == :ship and has_a_cut(part.bin, lot.cuts))
    }
}

pub fn Inspection.next_place(self) -> Place? {
  claim (result is none) == (@verdict() is not none or needs_only_marked_parts(self))

  // She's never sent where she can't reach, and only a marked part with no cut can stop her.
  claim if result is some(place) { not @out_of_reach.has(place.part) }
  claim if result is none and @verdict() is none {
    any part in @out_of_reach { not queue.is_sampled(part, @cuts) }
  }

  claim if @cuts.is_empty() { result is not none }

  // With nothing out of reach, it's the first missed part if that's urgent, or else the one in
  // turn.
  claim if result is some(place) and @out_of_reach.is_empty() and @zone() != :ship {
    is_urgent = @zone() == :keep or @cuts.size + @unsampled().size == @plan.limit
    if is_urgent {
      @unsampled().first() == some(place.part)
    } else {
      place.part == queue.next_in_turn(@bins, @cuts, @out_of_reach)
    }
  }

  // Past the keep line, no potato is wasted on a part that has had one.
  claim if result is some(place) and @zone() == :keep {
    every cut in @cuts { cut.part != place.part }
  }

  // Past the ship line, it's the highest layer in reach of the first bin that has one and has had
  // no cut, however tight the limit.
  claim if result is some(place) and @zone() == :ship {
    not has_a_cut(place.part.bin, @cuts)
      and (every above: Layer {
        Int(above) >= Int(place.part.layer)
          or @out_of_reach.has(Part { ..place.part, layer: above })
      })
      and every earlier in 0..place.part.bin {
        has_a_cut(earlier, @cuts) or not queue.has_layer_in_reach(earlier, @out_of_reach)
      }
  }

  if @verdict() is not none { return none }
  urgent = @urgent_parts()
  part = if urgent.is_empty() {
    queue.next_in_turn(@bins, @cuts, @out_of_reach)
  } else {
    try urgent.first_where(it => not @out_of_reach.has(it))
  }

  prove if @zone() == :ship { urgent.has(Part { bin: @uncut_bins()[0], layer: :top }) }
  prove if @zone() == :ship {
    every other in urgent {
      queue.rank(other) >= queue.rank(part) or @out_of_reach.has(other)
    }
  }

  prove if @zone() == :ship {
    every earlier in 0..part.bin {
      every layer: Layer {
        has_a_cut(earlier, @cuts) or urgent.has(Part { bin: earlier, layer })
      }
    }
  }

  Place { part, spot: queue.next_spot(part, @cuts) }
}

pub fn Inspection.state(self) -> State {
  claim (result == :in_progress) == (@next_place() is not none)
  claim (result == :held_up) == needs_only_marked_parts(self)
  claim if @verdict() is some(verdict) {
    result == :finished(verdict)
  } else {
    result.is_unfinished()
  }

  if @verdict() is some(verdict) { return :finished(verdict) }

  // Only a mark can hold a lot up, so most lots are spared the search for a place.
  if @out_of_reach.is_empty() or @next_place() is not none { :in_progress } else { :held_up }
}

pub fn Inspection.is_last_in_reach(self, part: Part) -> Bool {
  claim result == every other: Part {
    other.bin >= @bins.size or other == part or @out_of_reach.has(other)
  }

  queue.parts(@bins.size).all(other => other == part or @out_of_reach.has(other))
}

// Marks the layer that's named as out of reach, unless it's the last in reach.
pub fn Inspection.pass_over(edit self) {
  claim if old @next_place() is some(place) and not old @is_last_in_reach(place.part) {
    @out_of_reach == old @out_of_reach + [place.part]
  } else {
    @out_of_reach == old @out_of_reach
  }

  claim identical(self, Inspection {
    ..old self,
    out_of_reach: @out_of_reach,
    before_marks: @before_marks,
  })

  claim @verdict() == old @verdict() and @has_marked_cut() == old @has_marked_cut()

  place = @next_place() else return
  if @is_last_in_reach(place.part) { return }
  spec other =
    queue.parts(@bins.size).first_where(it => it != place.part and not @out_of_reach.has(it))
  @before_marks = @cuts_before_marks()
  @out_of_reach.push(place.part)
  prove other is some(spare)
    and spare.bin < @bins.size
    and queue.has_layer_in_reach(spare.bin, @out_of_reach)
}

// Takes a part's mark away. After a verdict, it does nothing.
pub fn Inspection.bring_back(edit self, part: Part) {
  claim every other: Part {
    @out_of_reach.has(other)
      == ((old @out_of_reach).has(other) and (other != part or old @verdict() is not none))
  }

  claim identical(self, Inspection {
    ..old self,
    out_of_reach: @out_of_reach,
    before_marks: @before_marks,
  })

  claim @verdict() == old @verdict() and @has_marked_cut() == old @has_marked_cut()

  if @verdict() is not none { return }
  @before_marks = @cuts_before_marks()
  @out_of_reach.retain(other => other != part)
}

// Records what was found at the next place. If there isn't one, it does nothing.
pub fn Inspection.record(edit self, finding: Finding, today: Date) {
  claim match old @next_place() {
    some(place) => @cuts == old @cuts + [Cut { part: place.part, spot: place.spot, finding }]
    none => @cuts == old @cuts
  }

  claim @plan == old @plan and @bins == old @bins and @out_of_reach == old @out_of_reach
  claim @date == if old @cuts.is_empty() { some(today) } else { old @date }
  claim if @cuts.size > old @cuts.size {
    @has_marked_cut() == (old @has_marked_cut() or not @out_of_reach.is_empty())
  }

  is_first = @cuts.is_empty()
  @add_cut(finding)
  if is_first { @date = today }
}

fn Inspection.add_cut(edit self, finding: Finding) {
  place = @next_place() else return
  cut = Cut { part: place.part, spot: place.spot, finding }

  // Once the limit only just has room, each cut goes to a part that has had none.
  prove @cuts.size + @unsampled().size < @plan.limit or not queue.is_sampled(place.part, @cuts)
  spec before = @cuts
  @cuts.push(cut)
  proof queue.one_cut_samples_one_part(queue.parts(@bins.size), before, @cuts, cut)
  prove @cuts.size + queue.unsampled(@bins.size, @cuts).size <= @plan.limit
  if @out_of_reach.is_empty() and @before_marks == @cuts.size - 1 { @before_marks = @cuts.size }
}

pub fn Inspection.undo(edit self) {
  claim @cuts == (old @cuts)[..max(0, old @cuts.size - 1)]
  claim @plan == old @plan and @bins == old @bins and @out_of_reach == old @out_of_reach
  claim @date == if @cuts.is_empty() { none } else { old @date }

  spec before = @cuts
  cut = @cuts.pop() else return
  if @cuts.is_empty() { @date = none }
  if @before_marks is some(count) { @before_marks = min(count, @cuts.size) }
  proof queue.one_cut_samples_one_part(queue.parts(@bins.size), @cuts, before, cut)
}

pub fn Inspection.start_over(edit self) {
  claim @cuts.is_empty() and @plan == old @plan and @bins == old @bins
  claim @out_of_reach.is_empty()

  @cuts.clear()
  @out_of_reach.clear()
  @before_marks = none
  @date = none
}

// Takes the bins and the plan of `fresh`. Once cutting has begun, it takes only the bins' names.
pub fn Inspection.revise(edit self, fresh: Inspection) {
  claim @cuts == old @cuts and @date == old @date
  claim if @cuts.size > 0 { @plan == old @plan and @bins.size == old @bins.size }
  claim if @cuts.size > 0 {
    every i, bin in @bins { bin.tonnes == (old @bins)[i].tonnes }
  }

  claim if @cuts.is_empty() { @plan == fresh.plan and @bins == fresh.bins }
  claim if @cuts.is_empty() { @out_of_reach.is_empty() } else { @out_of_reach == old @out_of_reach }
  claim if fresh.bins.map(bin => bin.tonnes) == (old @bins).map(bin => bin.tonnes) {
    @bins == fresh.bins
  }

  if @cuts.is_empty() {
    (@plan, @bins) = (fresh.plan, fresh.bins)
    @out_of_reach.clear()
  } else if fresh.bins.map(bin => bin.tonnes) == @bins.map(bin => bin.tonnes) {
    @bins = fresh.bins
  }
}

// The lines don't depend on the limit, so an undecided test can fairly go on from where it stopped.
pub fn Inspection.raise_limit(edit self, limit: Limit) {
  claim @cuts == old @cuts and @date == old @date and @zone() == old @zone()
  claim @plan == Plan { ..old @plan, limit: max(old @plan.limit, limit) } and @bins == old @bins
  claim @out_of_reach == old @out_of_reach

  @plan.limit = max(@plan.limit, limit)
}

// Returns how many more potatoes like this one, in a row, would stop the cutting, and whether the
// lot would then be finished or held up.
pub fn Inspection.run_of(self, finding: Finding) -> (Int, State) {
  var imagined = copy self
  while imagined.unsampled().any(part => not @out_of_reach.has(part))
      and imagined.next_place() is not none {
    imagined.add_cut(finding)
  }

  so_far = imagined.cuts.size - @cuts.size
  if imagined.next_place() is none { return (so_far, imagined.state()) }

  // With every part in reach sampled, only the distance to a line matters, so a long run needn't be
  // played.
  (scale, evidence) = (@plan.scale(), imagined.evidence())
  (to_line, verdict) = if finding == :rotten {
    ((scale.to_ship - evidence).ceil_div(scale.rot), Verdict.ship)
  } else {
    ((scale.to_keep + evidence).ceil_div(scale.clean), Verdict.keep)
  }

  missed = imagined.unsampled().size
  left = @plan.limit - @cuts.size - missed
  (length, ending) = if so_far + to_line <= left {
    (so_far + to_line, verdict)
  } else {
    (left, Verdict.undecided)
  }

  can_end = if ending == :ship { imagined.uncut_bins().is_empty() } else { missed == 0 }
  (length, if can_end { :finished(ending) } else { :held_up })
}
