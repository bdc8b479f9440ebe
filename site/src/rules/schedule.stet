// When a lot that stays in the shed falls due.
import time { Date }
import ./clusters { cluster_in }
import ./inspection { Inspection }

pub type Due =
  // An inspection with no date could be any age.
  | at_once
  // A kept or undecided lot is checked again on this day.
  | next_check(Date)
  // An unfinished lot has no next check, since that would suggest that it can wait until then.
  | if_still_unfinished(Date)

fn has_rot_cluster(inspection: Inspection) -> Bool {
  claim result
    == any bin in 0..inspection.bins.size { cluster_in(inspection, bin)?.trouble == some(:rot) }

  for bin in 0..inspection.bins.size {
    if cluster_in(inspection, bin)?.trouble == :rot { return true }
  }

  false
}

// Returns none for a lot that's never due.
pub fn when_due(inspection: Inspection) -> Due? {
  spec stays = inspection.verdict() != some(:ship)
  claim if not stays { result is none }
  claim (result == some(:at_once)) == (stays and inspection.date is none)
  claim if stays and inspection.date is some(date) and date.year < 9999 {
    days = if inspection.verdict() == some(:keep) and not has_rot_cluster(inspection) {
      28
    } else {
      7
    }

    if inspection.verdict() is none {
      result is some(:if_still_unfinished(day)) and day.day_number() == date.day_number() + days
    } else {
      result is some(:next_check(day)) and day.day_number() == date.day_number() + days
    }
  }

  verdict = inspection.verdict()
  days = match verdict {
    some(:keep) => if has_rot_cluster(inspection) { 7 } else { 28 }
    some(:undecided) | none => 7
    some(:ship) => return none
  }

  date = inspection.date else return :at_once
  day = try date.plus_days(days)
  if verdict is none { :if_still_unfinished(day) } else { :next_check(day) }
}

pub fn Due.has_come(self, today: Date) -> Bool {
  claim result
    == (self is :at_once
      or self is :next_check(day) | :if_still_unfinished(day)
        and today.day_number() >= day.day_number())

  match self {
    :at_once => true
    :next_check(day) | :if_still_unfinished(day) => today.day_number() >= day.day_number()
  }
}

// However the rule is worded, no crop is left in the shed for over four weeks without being due.
pub proof fn no_lot_is_forgotten(inspection: Inspection, today: Date) {
  require inspection.verdict() != some(:ship)
  require inspection.date is none
    or inspection.date is some(date) and today.day_number() >= date.day_number() + 28
  claim when_due(inspection) is some(due) and due.has_come(today)
}
