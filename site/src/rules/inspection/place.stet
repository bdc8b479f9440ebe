// Where the next potato has to come from, if there's anywhere that she can take it.
part of inspection

// The bins or parts that have been missed go to the front of the queue once they're all that holds
// up a verdict, or once the limit has only just enough room for them. No other part will do then.
pub fn Inspection.urgent_parts(self) -> List<Part> {
  claim queue.is_in_order(result)
  claim every part: Part {
    result.has(part)
      == (@unsampled().has(part) and match @zone() {
        :ship => not has_a_cut(part.bin, @cuts)
        :keep => true
        :between => @cuts.size + @unsampled().size == @plan.limit
      })
  }

  missed = @unsampled()
  match @zone() {
    :ship => {
      uncut = @uncut_bins()
      missed.filter(part => uncut.has(part.bin))
    }
    :keep => missed
    :between => if @cuts.size + missed.size == @plan.limit { missed } else { [] }
  }
}

// All that the lot still needs is out of reach. A mark never excuses a part from being sampled.
spec fn needs_only_marked_parts(inspection: Inspection) -> Bool {
  inspection.verdict() is none
    and (inspection.zone() != :between
      or inspection.cuts.size + inspection.unsampled().size == inspection.plan.limit)
    and every part in inspection.unsampled() {
      inspection.out_of_reach.has(part)
        or (inspection.zone() == :ship and has_a_cut(part.bin, inspection.cuts))
    }
}

pub fn Inspection.next_place(self) -> Place? {
  claim (result is none) == (@verdict() is not none or needs_only_marked_parts(self))

  // She's never sent where she can't reach, and only a marked part with no cut can stop her.
  claim if result is some(place) { not @out_of_reach.has(place.part) }
  claim if result is none and @verdict() is none {
    any part in @out_of_reach { not queue.is_sampled(part, @cuts) }
  }

  claim if @cuts.is_empty() { result is not none }

  // With nothing out of reach, it's the first missed part if that's urgent, or else the one in
  // turn.
  claim if result is some(place) and @out_of_reach.is_empty() and @zone() != :ship {
    is_urgent = @zone() == :keep or @cuts.size + @unsampled().size == @plan.limit
    if is_urgent {
      @unsampled().first() == some(place.part)
    } else {
      place.part == queue.next_in_turn(@bins, @cuts, @out_of_reach)
    }
  }

  // Past the keep line, no potato is wasted on a part that has had one.
  claim if result is some(place) and @zone() == :keep {
    every cut in @cuts { cut.part != place.part }
  }

  // Past the ship line, it's the highest layer in reach of the first bin that has one and has had
  // no cut, however tight the limit.
  claim if result is some(place) and @zone() == :ship {
    not has_a_cut(place.part.bin, @cuts)
      and (every above: Layer {
        Int(above) >= Int(place.part.layer)
          or @out_of_reach.has(Part { ..place.part, layer: above })
      })
      and every earlier in 0..place.part.bin {
        has_a_cut(earlier, @cuts) or not queue.has_layer_in_reach(earlier, @out_of_reach)
      }
  }

  if @verdict() is not none { return none }
  urgent = @urgent_parts()
  part = if urgent.is_empty() {
    queue.next_in_turn(@bins, @cuts, @out_of_reach)
  } else {
    try urgent.first_where(it => not @out_of_reach.has(it))
  }

  prove if @zone() == :ship { urgent.has(Part { bin: @uncut_bins()[0], layer: :top }) }
  prove if @zone() == :ship {
    every other in urgent {
      queue.rank(other) >= queue.rank(part) or @out_of_reach.has(other)
    }
  }

  prove if @zone() == :ship {
    every earlier in 0..part.bin {
      every layer: Layer {
        has_a_cut(earlier, @cuts) or urgent.has(Part { bin: earlier, layer })
      }
    }
  }

  Place { part, spot: queue.next_spot(part, @cuts) }
}
