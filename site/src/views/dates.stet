// When an inspection began, and when the lot's next check is. It shows nothing until the first cut.
import ../calendar
import ../rules/inspection { Inspection }
import ../rules/schedule { next_check }
import ./words

pub view Dates(lot: Inspection) {
  if not lot.cuts.is_empty() {
    <p class="dates">
      <span>
        if lot.date is some(date) { "Dated {words.day(date)}" } else { "Undated" }
      </span>
      if next_check(lot) is some(check) {
        if check is :from(day) { <span>"Next check {words.day(day)}"</span> }
        if check.is_due(calendar.today) { <strong class="due">"Due"</strong> }
      }
    </p>
  }
}
