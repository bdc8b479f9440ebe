// Wording that several screens share.
import time { Date }
import ../rules/cuts { Part, Spot, Tally }
import ../rules/inspection { Inspection, Verdict }
import ../rules/plan { Percent }
import ../rules/queue { Tonnes }
import ../rules/state { State }

pub table status(state: State) -> Str {
  :in_progress          => "In progress"
  :held_up              => "Held up"
  :finished(:keep)      => "Keep"
  :finished(:ship)      => "Ship"
  :finished(:undecided) => "Undecided"
  :closed               => "Closed"
}

pub table tone(state: State) -> Literal {
  :in_progress or :closed => "tone-open"
  :held_up                => "tone-held-up"
  :finished(:keep)        => "tone-keep"
  :finished(:ship)        => "tone-ship"
  :finished(:undecided)   => "tone-undecided"
}

pub const why_closed = "Every bin has left or been split off."

pub const reach_warning =
  "Some places were out of reach, so the stated risks don't hold. Rot there may have been missed."

fn tenths(count: Int) -> Text {
  whole = (count / 10).with_commas()
  if count % 10 == 0 { whole } else { "{whole}.{count % 10}" }
}

pub fn rate(value: Percent) -> Text { "{tenths(value.units)}%" }
pub fn weight(tonnes: Tonnes) -> Text { "{tenths(tonnes.units)} t" }
pub fn potatoes(count: Int) -> Text { count.with_noun("potato", "potatoes") }

pub fn day(date: Date) -> Text { "{date.day} {time.month_names[date.month - 1]} {date.year}" }

pub fn day_of(inspection: Inspection) -> Text {
  if inspection.date is some(date) { day(date) } else { "Undated" }
}

pub fn size_of(inspection: Inspection) -> Text {
  "{inspection.bins.size.with_noun("bin", "bins")} · {weight(inspection.tonnes())}"
}

pub fn counts(found: Tally) -> Text {
  "{found.sound} sound, {found.bruised} bruised and {found.rotten} rotten"
}

pub fn rot_found(inspection: Inspection) -> Text {
  if inspection.cuts.is_empty() { return "Nothing cut yet" }
  "{inspection.counts().rotten} rotten in {potatoes(inspection.cuts.size)}"
}

pub fn place(inspection: Inspection, part: Part, spot: Spot) -> Text {
  "{inspection.bins[part.bin].name}, {part.layer.name} layer, {spot.words}"
}

pub table advice(verdict: Verdict) -> Str {
  :keep      => "Keep it in storage"
  :ship      => "Ship it early"
  :undecided => "Undecided"
}

pub fn reason(inspection: Inspection, verdict: Verdict) -> Text {
  (good, bad) = (rate(inspection.plan.acceptable), rate(inspection.plan.unacceptable))
  match verdict {
    :keep =>
      "Every part was sampled, and {rot_found(inspection)} points to {good} rot rather than {bad}."
    :ship => "Finding {rot_found(inspection)} points to {bad} rot rather than {good}."
    :undecided =>
      "The limit is reached, and {rot_found(inspection)} can't tell {good} rot from {bad}."
  }
}
