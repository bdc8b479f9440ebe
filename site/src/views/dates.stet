// When an inspection began. It shows nothing until the first cut.
import ../rules/inspection { Inspection }
import ./words

pub view Dates(lot: Inspection) {
  if not lot.cuts.is_empty() {
    <p class="dates">
      <span>
        if lot.date is some(date) { "Dated {words.day(date)}" } else { "Undated" }
      </span>
    </p>
  }
}
