// When an inspection began, when the lot's next check is, and whether it's due.
import ../calendar
import ../rules/inspection { Inspection }
import ../rules/schedule { when_due }
import ./words

pub view Dates(inspection: Inspection) {
  <p class="dates">
    if not inspection.cuts.is_empty() {
      <span>
        if inspection.date is some(date) { "Dated {words.day(date)}" } else { "Undated" }
      </span>
    }
    if when_due(inspection) is some(due) {
      if due is :next_check(day) { <span>"Next check {words.day(day)}"</span> }
      if due.has_come(calendar.today) { <strong class="due">"Due"</strong> }
    }
  </p>
}
