// When a lot that stays in the shed should be checked again.
import time { Date }
import ./clusters { cluster_in }
import ./inspection { Inspection }

// An undated inspection could be any age, so its next check is at once.
pub type NextCheck = at_once | from(Date)

fn has_rot_cluster(inspection: Inspection) -> Bool {
  claim result
    == any bin in 0..inspection.bins.size { cluster_in(inspection, bin)?.trouble == some(:rot) }

  for bin in 0..inspection.bins.size {
    if cluster_in(inspection, bin)?.trouble == :rot { return true }
  }

  false
}

pub fn next_check(inspection: Inspection) -> NextCheck? {
  spec stays = inspection.verdict() != some(:ship)
  claim if not stays { result is none }
  claim (result == some(:at_once)) == (stays and inspection.date is none)
  claim if stays and inspection.date is some(date) and date.year < 9999 {
    days = if inspection.verdict() == some(:keep) and not has_rot_cluster(inspection) {
      28
    } else {
      7
    }

    result is some(:from(day)) and day.day_number() == date.day_number() + days
  }

  days = match inspection.verdict() {
    some(:keep) => if has_rot_cluster(inspection) { 7 } else { 28 }
    some(:undecided) | none => 7
    some(:ship) => return none
  }

  date = inspection.date else return :at_once
  :from(try date.plus_days(days))
}

pub fn NextCheck.is_due(self, today: Date) -> Bool {
  claim result
    == (self is not :from(_) or self is :from(day) and today.day_number() >= day.day_number())

  match self {
    :at_once => true
    :from(day) => today.day_number() >= day.day_number()
  }
}

// However the rule is worded, no crop is left in the shed for over four weeks without being due.
pub proof fn no_lot_is_forgotten(inspection: Inspection, today: Date) {
  require inspection.verdict() != some(:ship)
  require inspection.date is none
    or inspection.date is some(date) and today.day_number() >= date.day_number() + 28
  claim next_check(inspection) is some(check) and check.is_due(today)
}
