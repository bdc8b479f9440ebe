// When a lot that stays in the shed should be checked again.
import time { Date }
import ./clusters { cluster_in }
import ./inspection { Inspection }

// An undated inspection could be any age, so its next check is at once.
pub type NextCheck = at_once | from(Date)

fn has_rot_cluster(lot: Inspection) -> Bool {
  claim result == any bin in 0..lot.bins.size { cluster_in(lot, bin)?.trouble == some(:rot) }

  for bin in 0..lot.bins.size {
    if cluster_in(lot, bin)?.trouble == :rot { return true }
  }

  false
}

pub fn next_check(lot: Inspection) -> NextCheck? {
  spec stays = lot.verdict() != some(:ship)
  claim if not stays { result is none }
  claim (result == some(:at_once)) == (stays and lot.date is none)
  claim if stays and lot.date is some(date) and date.year < 9999 {
    days = if lot.verdict() == some(:keep) and not has_rot_cluster(lot) { 28 } else { 7 }
    result is some(:from(day)) and day.day_number() == date.day_number() + days
  }

  days = match lot.verdict() {
    some(:keep) => if has_rot_cluster(lot) { 7 } else { 28 }
    some(:undecided) | none => 7
    some(:ship) => return none
  }

  date = lot.date else return :at_once
  :from(try date.plus_days(days))
}

pub fn NextCheck.is_due(self, today: Date) -> Bool {
  claim result
    == (self is not :from(_) or self is :from(day) and today.day_number() >= day.day_number())

  match self {
    :at_once => true
    :from(day) => today.day_number() >= day.day_number()
  }
}

// However the rule is worded, no crop is left in the shed for over four weeks without being due.
pub proof fn no_lot_is_forgotten(lot: Inspection, today: Date) {
  require lot.verdict() != some(:ship)
  require lot.date is none
    or lot.date is some(date) and today.day_number() >= date.day_number() + 28
  claim next_check(lot) is some(check) and check.is_due(today)
}
