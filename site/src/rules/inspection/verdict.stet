// When the cutting is over. The brief's rules on clearing a lot and on its limit are claimed here.
part of inspection

// Returns none while more potatoes are needed.
pub fn Inspection.verdict(self) -> Verdict? {
  // No lot gets any verdict while one of its bins has had no cut.
  claim if result is not none {
    every bin in 0..@bins.size { has_a_cut(bin, @cuts) }
  }

  // No lot is cleared until every part of it has been sampled.
  claim (result == some(:keep))
    == (@zone() == :keep and every part: Part {
      if part.bin < @bins.size {
        any cut in @cuts { cut.part == part }
      }
    })

  claim (result == some(:ship))
    == (@zone() == :ship and every bin in 0..@bins.size { has_a_cut(bin, @cuts) })

  // Reaching the limit between the lines is undecided, and nothing else is.
  claim (result == some(:undecided)) == (@cuts.size == @plan.limit and @zone() == :between)
  claim if result is none { @cuts.size < @plan.limit }

  // Whatever the plan, no lot is shipped without rot, or kept when rot is all that was found.
  claim if result == some(:ship) { @counts().rotten > 0 }
  claim if result == some(:keep) { @counts().rotten < @cuts.size }

  // A bin with no cut has an unsampled top, for which the limit always leaves room.
  prove every bin in 0..@bins.size {
    has_a_cut(bin, @cuts) or @unsampled().has(Part { bin, layer: :top })
  }

  match @zone() {
    :ship => if @uncut_bins().is_empty() { :ship } else { none }
    :keep => if @unsampled().is_empty() { :keep } else { none }
    :between => if @cuts.size == @plan.limit { :undecided } else { none }
  }
}

// Take two lots that were cut in the same parts, where the second was rotten wherever the first
// was. The second never gets the kinder verdict. So if they differ only in bruises, they get the
// same.
pub proof fn more_rot_never_helps(inspection: Inspection, worse: Inspection) {
  require worse.plan == inspection.plan and worse.bins.size == inspection.bins.size
  require worse.cuts.size == inspection.cuts.size
  require every i, cut in inspection.cuts {
    worse.cuts[i].part == cut.part and (cut.finding != :rotten or worse.cuts[i].finding == :rotten)
  }

  claim if inspection.verdict() == some(:ship) { worse.verdict() == some(:ship) }
  claim if worse.verdict() == some(:keep) { inspection.verdict() == some(:keep) }
  claim if (every i, cut in worse.cuts {
    cut.finding != :rotten or inspection.cuts[i].finding == :rotten
  }) {
    worse.verdict() == inspection.verdict()
  }

  prove inspection.evidence() <= worse.evidence()
}

pub fn Inspection.state(self) -> State {
  claim (result == :in_progress) == (@next_place() is not none)
  claim (result == :held_up) == needs_only_marked_parts(self)
  claim if @verdict() is some(verdict) {
    result == :finished(verdict)
  } else {
    result.is_unfinished()
  }

  if @verdict() is some(verdict) { return :finished(verdict) }

  // Only a mark can hold a lot up, so most lots are spared the search for a place.
  if @out_of_reach.is_empty() or @next_place() is not none { :in_progress } else { :held_up }
}
