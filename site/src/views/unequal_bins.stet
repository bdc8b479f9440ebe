// Warns of a lot with a bin that's too light, which an earlier version of the form would save.
import ../rules/inspection { Inspection }
import ../rules/queue { imbalance }

pub view UnequalBins(inspection: Inspection) {
  if imbalance(inspection.bins) is not none {
    <p class="alert warning">"This lot's bins are too unequal for the stated risks."</p>
  }
}
