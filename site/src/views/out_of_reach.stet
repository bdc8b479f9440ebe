// Warns of a verdict that rests on a cut made while a part was out of reach.
import ../rules/inspection { Inspection }
import ./words

pub view ReachWarning(inspection: Inspection) {
  if inspection.verdict() is not none and inspection.has_marked_cut() {
    <p class="alert warning">{words.reach_warning}</p>
  }
}
