// Remembers whether any cut was made while a part was out of reach. Undo takes cuts from the end,
// so it's enough to count those that came before the first such cut. `before_marks` is that count
// as it's saved. The three methods at the foot of this file keep it up, so use those to add or
// remove a cut, and to change the marks of an inspection that has any cuts.
part of inspection

// What an inspection knows of when its marks were made.
type MarkTiming =
  // An older save whose marks had all been brought back looks like this too.
  | never_marked
  // It has marks, but an older page saved them, and didn't say when they were made.
  | unknown
  | counted(cuts_before: Size)

// The first two are both saved with no count, so only the marks tell them apart.
fn Inspection.mark_timing(self) -> MarkTiming {
  if @before_marks is some(count) { return :counted(count) }
  if @out_of_reach.is_empty() { :never_marked } else { :unknown }
}

fn Inspection.cuts_before_marks(self) -> Size {
  match @mark_timing() {
    :never_marked => @cuts.size
    :unknown => 0  // To be safe, the marks are taken to have been there from the start.
    :counted(count) => count
  }
}

// Some cut was made while a part was out of reach, so the cuts aren't a fair draw from the lot.
pub fn Inspection.has_marked_cut(self) -> Bool { @cuts_before_marks() < @cuts.size }

// A new cut counts as before the marks only if all the others do, and nothing is out of reach.
// Nothing else changes that count, except taking away cuts that are in it.
spec fn remembers_marked_cuts(was: Inspection, now: Inspection) -> Bool {
  now.cuts_before_marks()
    == if was.out_of_reach.is_empty() and was.cuts_before_marks() == was.cuts.size {
      now.cuts.size
    } else {
      min(was.cuts_before_marks(), now.cuts.size)
    }
}

spec fn changes_only_marks(was: Inspection, now: Inspection) -> Bool {
  identical(now, Inspection {
    ..was,
    out_of_reach: now.out_of_reach,
    before_marks: now.before_marks,
  })
}

fn Inspection.set_marks(edit self, take marks: List<Part>) {
  proved require every part in marks { part.bin < @bins.size }
  proved require any bin in 0..@bins.size { queue.has_layer_in_reach(bin, marks) }

  // Until now the count may have been worked out from the marks. They're about to change, so it has
  // to be written down while it can still be known.
  if @mark_timing() is :never_marked | :unknown { @before_marks = some(@cuts_before_marks()) }
  @out_of_reach = marks
}

fn Inspection.push_cut(edit self, cut: Cut) {
  proved require cut.part.bin < @bins.size
  proved require @cuts.size + @unsampled().size < @plan.limit
    or not queue.is_sampled(cut.part, @cuts)

  // A mark that was brought back before any cut was made with it has spoiled nothing, so the count
  // goes on growing.
  is_still_fair = @out_of_reach.is_empty() and not @has_marked_cut()
  if is_still_fair and @before_marks is some(count) { @before_marks = count + 1 }

  spec before = @cuts
  @cuts.push(cut)
  proof queue.one_cut_shortens_unsampled(@bins.size, before, @cuts, cut)
}

fn Inspection.pop_cut(edit self) {
  proved require @cuts.size > 1 or @date is none

  spec before = @cuts
  cut = @cuts.pop() else return
  proof queue.one_cut_shortens_unsampled(@bins.size, @cuts, before, cut)

  // A cut that's undone no longer counts.
  if @before_marks is some(count) { @before_marks = min(count, @cuts.size) }
}
