// When an inspection began, and when the lot's next check is.
import ../calendar
import ../rules/inspection { Inspection }
import ../rules/schedule { next_check }
import ./words

pub view Dates(inspection: Inspection) {
  <p class="dates">
    if not inspection.cuts.is_empty() {
      <span>
        if inspection.date is some(date) { "Dated {words.day(date)}" } else { "Undated" }
      </span>
    }
    if next_check(inspection) is some(check) {
      // An unfinished lot falls due too, but a date would suggest that it can wait until then.
      if check is :from(day) and inspection.verdict() is not none {
        <span>"Next check {words.day(day)}"</span>
      }
      if check.is_due(calendar.today) { <strong class="due">"Due"</strong> }
    }
  </p>
}
