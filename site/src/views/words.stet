// Wording that several screens share.
import ../rules/inspection { Inspection, Verdict }
import ../rules/plan { Percent }
import ../rules/queue { Tonnes }

pub table status(verdict: Verdict?) -> Str {
  none             => "In progress"
  some(:keep)      => "Keep"
  some(:ship)      => "Ship"
  some(:undecided) => "Undecided"
}

pub table tone(verdict: Verdict?) -> Literal {
  none             => "tone-open"
  some(:keep)      => "tone-keep"
  some(:ship)      => "tone-ship"
  some(:undecided) => "tone-undecided"
}

fn tenths(count: Int) -> Text {
  whole = (count / 10).with_commas()
  if count % 10 == 0 { whole } else { "{whole}.{count % 10}" }
}

pub fn rate(value: Percent) -> Text { "{tenths(value.units)}%" }
pub fn weight(tonnes: Tonnes) -> Text { "{tenths(tonnes.units)} t" }
pub fn potatoes(count: Int) -> Text { count.with_noun("potato", "potatoes") }

pub fn size_of(lot: Inspection) -> Text {
  "{lot.bins.size.with_noun("bin", "bins")} · {weight(lot.tonnes())}"
}

pub fn rot_found(lot: Inspection) -> Text {
  if lot.cuts.is_empty() { return "Nothing cut yet" }
  "{lot.counts().rotten} rotten in {potatoes(lot.cuts.size)}"
}
