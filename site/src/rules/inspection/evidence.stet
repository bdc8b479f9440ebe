// How far the cuts have moved the test toward its keep line or its ship line.
part of inspection

// The evidence, cut by cut. A bruise isn't rot, so it weighs the same as a sound potato.
spec fn weighed(cuts: [Cut], scale: Scale) -> Int {
  cuts.sum(cut => match cut.finding {
    :rotten => Int(scale.rot)
    :sound | :bruised => -scale.clean
  })
}

proof fn weighed_by_count(cuts: [Cut], scale: Scale) {
  spec rotten = cuts.count(cut => cut.finding == :rotten)
  claim weighed(cuts, scale) == rotten * scale.rot - (cuts.size - rotten) * scale.clean

  if cuts.size > 0 { weighed_by_count(cuts[..cuts.size - 1], scale) }
}

fn Inspection.evidence(self) -> Int {
  claim result == weighed(@cuts, @plan.scale())

  counts = @counts()
  proof weighed_by_count(@cuts, @plan.scale())
  prove counts.sound + counts.bruised == @cuts.size - counts.rotten
  @plan.scale().evidence(counts.rotten, counts.sound + counts.bruised)
}

pub fn Inspection.zone(self) -> Zone {
  spec scale = @plan.scale()
  claim (result == :ship) == (weighed(@cuts, scale) >= scale.to_ship)
  claim (result == :keep) == (weighed(@cuts, scale) <= -scale.to_keep)

  @plan.scale().zone(@evidence())
}

// Returns the evidence before any cut, and then after each one.
pub fn Inspection.trail(self) -> List<Int> {
  claim result.size == @cuts.size + 1
  claim every n in 0..=@cuts.size { result[n] == weighed(@cuts[..n], @plan.scale()) }

  scale = @plan.scale()
  var trail: List<Int> = [0], rotten = 0
  for i, cut in @cuts {
    invariant rotten * scale.rot - (i - rotten) * scale.clean == weighed(@cuts[..i], scale)
    invariant trail.size == i + 1 and every n in 0..=i { trail[n] == weighed(@cuts[..n], scale) }

    if cut.finding == :rotten { rotten += 1 }
    trail.push(scale.evidence(rotten, i + 1 - rotten))
  }

  trail
}
