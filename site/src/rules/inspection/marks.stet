// Marking a part as out of reach, and bringing it back.
part of inspection

pub fn Inspection.is_last_in_reach(self, part: Part) -> Bool {
  claim result == every other: Part {
    other.bin >= @bins.size or other == part or @out_of_reach.has(other)
  }

  queue.parts(@bins.size).all(other => other == part or @out_of_reach.has(other))
}

// Marks the layer that's named as out of reach, unless it's the last in reach.
pub fn Inspection.mark_out_of_reach(edit self) {
  claim if old @next_place() is some(place) and not old @is_last_in_reach(place.part) {
    @out_of_reach == old @out_of_reach + [place.part]
  } else {
    @out_of_reach == old @out_of_reach
  }

  claim changes_only_marks(old self, self)
  claim @verdict() == old @verdict() and @has_marked_cut() == old @has_marked_cut()

  place = @next_place() else return
  if @is_last_in_reach(place.part) { return }
  spec other =
    queue.parts(@bins.size).first_where(it => it != place.part and not @out_of_reach.has(it))
  marks = @out_of_reach + [place.part]
  prove other is some(spare)
    and spare.bin < @bins.size
    and queue.has_layer_in_reach(spare.bin, marks)
  @set_marks(marks)
}

// Takes a part's mark away. After a verdict, it does nothing.
pub fn Inspection.bring_back(edit self, part: Part) {
  claim every other: Part {
    @out_of_reach.has(other)
      == ((old @out_of_reach).has(other) and (other != part or old @verdict() is not none))
  }

  claim changes_only_marks(old self, self)
  claim @verdict() == old @verdict() and @has_marked_cut() == old @has_marked_cut()

  if @verdict() is not none { return }
  @set_marks(@out_of_reach.filter(other => other != part))
}
