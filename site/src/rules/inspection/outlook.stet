// How soon the cutting could end.
part of inspection

// Returns how many more potatoes like this one, in a row, would stop the cutting, and whether the
// lot would then be finished or held up.
pub fn Inspection.run_of(self, finding: Finding) -> (Int, State) {
  var imagined = copy self
  while imagined.unsampled().any(part => not @out_of_reach.has(part))
      and imagined.next_place() is not none {
    imagined.add_cut(finding)
  }

  so_far = imagined.cuts.size - @cuts.size
  if imagined.next_place() is none { return (so_far, imagined.state()) }

  // With every part in reach sampled, only the distance to a line matters, so a long run needn't be
  // played.
  (scale, evidence) = (@plan.scale(), imagined.evidence())
  (to_line, verdict) = if finding == :rotten {
    ((scale.to_ship - evidence).ceil_div(scale.rot), Verdict.ship)
  } else {
    ((scale.to_keep + evidence).ceil_div(scale.clean), Verdict.keep)
  }

  missed = imagined.unsampled().size
  left = @plan.limit - @cuts.size - missed
  (length, ending) = if so_far + to_line <= left {
    (so_far + to_line, verdict)
  } else {
    (left, Verdict.undecided)
  }

  can_end = if ending == :ship { imagined.uncut_bins().is_empty() } else { missed == 0 }
  (length, if can_end { :finished(ending) } else { :held_up })
}
