// The shed as it's kept in this browser. Every change to it goes through this file.
import storage
import widgets/toasts
import ./calendar
import ./rules/cuts { Finding, Part }
import ./rules/example
import ./rules/filing { Filed }
import ./rules/inspection { Inspection }
import ./rules/plan { Limit }
import ./rules/recovery
import ./rules/shed { Lot, Refusal, Shed }

live slot = storage.slot(
  "shed",
  Shed(),
  from_text: text => recovery.read_shed(text),
  area: :unsent,
  shows_notice: false,
)

pub live store = @slot.value
pub live lots = @store.lots
pub live set_aside = @store.set_aside

// The shed has changes that are only in this tab, since the browser wouldn't save them.
pub live is_unsaved = @slot.has_failed

pub fn try_again() {
  @slot.change(_ => {})
}

pub fn add(name: Str, fresh: Inspection) -> Int? { @slot.change(it => it.add(name, fresh)) }

pub fn add_examples() {
  today = calendar.read_today()
  @slot.change(it => example.add_to(edit it, today))
}

fn say_it_had_changed(subject: Str) {
  toasts.show(
    "{subject} had just changed, so nothing was done. Check it and try again.",
    kind: :warning,
  )
}

// Returns false if another tab has changed one of the lots, since that work would be lost unseen.
pub fn remove(seen: [Lot]) -> Bool {
  was_made = @slot.change(it => it.remove(seen))
  if not was_made {
    say_it_had_changed(if seen.size == 1 { "This lot" } else { "A lot" })
  }

  was_made
}

pub fn discard(seen: [Text]) { @slot.change(it => it.discard(seen)) }

pub fn lot(id: Int) -> Lot? { @lots.first_where(it => it.id == id) }

// A tap is about the lot as it was on screen. If another tab has moved it on, the tap would be
// recorded against the wrong place, so it's dropped and the grower is told.
// A closed lot has no inspection, and so can't be changed.
fn change(seen: Lot, make_change: pure fn(edit Inspection), name: Str? = none) -> ignorable Bool {
  var inspection = copy seen.inspection else return false
  make_change(edit inspection)
  changed = Lot { ..seen, name: name else seen.name, inspection }
  was_made = @slot.change(it => it.replace(seen, changed))
  if not was_made { say_it_had_changed("This lot") }
  was_made
}

pub fn record(seen: Lot, finding: Finding) {
  today = calendar.read_today()
  change(seen, it => it.record(finding, today))
}

pub fn undo(seen: Lot) { change(seen, it => it.undo()) }

// Returns false if another tab has changed the lot.
pub fn mark_out_of_reach(seen: Lot) -> Bool { change(seen, it => it.mark_out_of_reach()) }

pub fn bring_back(seen: Lot, part: Part) { change(seen, it => it.bring_back(part)) }
pub fn start_over(seen: Lot) { change(seen, it => it.start_over()) }
pub fn raise_limit(seen: Lot, limit: Limit) { change(seen, it => it.raise_limit(limit)) }

// Returns false if it was refused.
pub fn revise(seen: Lot, name: Str, fresh: Inspection) -> Bool {
  change(seen, it => it.revise(fresh), name: name)
}

// Returns none if it was done. Both lots are in one save, so neither can be kept without the other.
pub fn inspect_again(seen: Lot, filed: Filed) -> Refusal? {
  @slot.change(it => it.inspect_again(seen, filed))
}
