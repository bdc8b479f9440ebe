// Settles whether an open form can still be saved, since another tab may change its lot meanwhile.
import ./draft { Draft }
import ./shed { Lot }

// A lot at one moment, as far as its form is concerned.
pub data Version { draft: Draft, bins_moved_out: Int = 0 }

// Returns none if there's no open lot to edit.
pub fn version_of(existing: Lot?) -> Version? {
  lot = try existing
  current = try lot.inspection
  Version {
    draft: Draft.of(lot.name, current.bins, current.plan),
    bins_moved_out: lot.history.sum(filed => filed.fates.count(fate => fate != :stays)),
  }
}

pub type Standing =
  | can_save
  // Another tab has edited the lot, so she has to keep her version or drop it first.
  | must_choose
  // All that she can do is drop her version.
  | cannot_save(Obstacle)

pub type Obstacle =
  // Her version would put a bin that has moved out in two places.
  | bins_moved_out
  // Cutting has begun, which fixes the terms, and hers aren't those.
  | other_terms

// `entry` is what's in the fields, and `seen` is the version that she knows she's replacing.
pub type Editing { pub entry: Draft, pub readonly seen: Version }

pub fn Editing.new(version: Version) -> Editing { Editing { entry: version.draft, seen: version } }

pub fn Editing.has_typing(self) -> Bool { @entry != @seen.draft }

// A lot is locked once it has a cut.
pub fn Editing.standing(self, newest: Version, is_locked: Bool) -> Standing {
  if newest.bins_moved_out != @seen.bins_moved_out { return :cannot_save(:bins_moved_out) }
  if is_locked and @entry.terms() != newest.draft.terms() { return :cannot_save(:other_terms) }

  if newest.draft != @seen.draft { :must_choose } else { :can_save }
}

// She has chosen her own version over the other tab's.
pub fn Editing.keep_over(edit self, newest: Version) { @seen.draft = newest.draft }
