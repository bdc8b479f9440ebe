import ./filing { Fate }
import ./fixtures { inspect_first_again, inspected, shed_with }
import ./inspection { Inspection }
import ./shed { Shed }

fn north_in(store: Shed) -> Version { version_of(store.lots[0]) else panic("it should be open") }

fn north(inspection: Inspection) -> Version { north_in(shed_with([inspection])) }

fn renaming(version: Version) -> Editing {
  var form = Editing(version)
  expect not form.has_typing()
  form.entry.name = "Hill"
  expect form.has_typing()
  form
}

test "a new name can be saved, though another tab has begun cutting on the same terms" {
  form = renaming(north(inspected([5], "")))
  expect form.standing(north(inspected([5], "r.")), true) == :can_save
}

test "after another tab's edit, a form can be saved once she keeps her version" {
  var form = renaming(north(inspected([5], "")))
  theirs = north(inspected([6], ""))
  expect form.standing(theirs, false) == :must_choose
  form.keep_over(theirs)
  expect form.standing(theirs, false) == :can_save and form.entry.name == "Hill"
}

test "a form can't be saved over a lot that's being cut on other terms, even if she'd keep it" {
  var form = renaming(north(inspected([5], "")))
  theirs = north(inspected([6], "r"))
  if each(false, true) { form.keep_over(theirs) }
  expect form.standing(theirs, true) == :cannot_save(:other_terms)
}

test "a form can't be saved once a bin has moved out, even if she'd keep it" {
  var store = shed_with([inspected([5, 5], "rrr.")])
  var form = renaming(north_in(store))
  expect inspect_first_again(edit store, [:stays, each(Fate.split_off, :left)], "Door") is none
  if each(false, true) { form.keep_over(north_in(store)) }
  expect form.standing(north_in(store), false) == :cannot_save(:bins_moved_out)
}
