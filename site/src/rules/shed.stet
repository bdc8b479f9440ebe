// All of a grower's lots.
import json { Json }
import unicode
import ./filing { Fate, Filed }
import ./inspection { Inspection }
import ./queue { Imbalance, has_no_light_bin, imbalance }
import ./state { State }

pub data Lot {
  key id: Int,
  name: Text,
  // The current inspection. A closed lot has none.
  inspection: Inspection?,
  // The oldest is first.
  history: List<Filed> = [],
} where (inspection is none) == (history.last() is some(filed) and not filed.fates.has(:stays))

Lot is Json

pub fn Lot.state(self) -> State { @inspection?.state() else :closed }

// This needn't weigh any cuts, as `state` does.
pub fn Lot.is_closed(self) -> Bool {
  claim result == (@state() == :closed)

  @inspection is none
}

// A filed inspection always has some.
pub fn Lot.has_cuts(self) -> Bool {
  not @history.is_empty() or (@inspection is some(current) and not current.cuts.is_empty())
}

// The oldest is first, and any current one is last.
pub fn Lot.inspections(self) -> List<Inspection> {
  var all = @history.map(filed => filed.inspection)
  if @inspection is some(current) { all.push(current) }
  all
}

pub fn Lot.is_called(self, name: Str) -> Bool { unicode.name_key(@name) == unicode.name_key(name) }

pub type Shed {
  pub readonly lots: List<Lot> = [],
  next_id: Int = 1,
  // The saved text of whatever couldn't be read.
  pub readonly set_aside: List<Text> = [],
}
  // Ids aren't shared, or reused while the counter is intact, so a link never opens some other lot.
  claim every lot in @lots { lot.id < @next_id }
  // allow(slow-guard): lots are typed in by hand, so a shed has only dozens.
  claim every later in 0..@lots.size {
    every earlier in 0..later { @lots[earlier].id != @lots[later].id }
  }
  // The report tells lots apart by name.
  claim every method { takes_no_name_in_use(old @lots, @lots) }
  // A filed inspection never changes, and goes only when its lot is deleted.
  claim every method except [remove] { keeps_every_history(old @lots, @lots) }

pub Shed is Json

// Each lot has kept its name, or has one that no other lot had.
spec fn takes_no_name_in_use(before: [Lot], after: [Lot]) -> Bool {
  every lot in after {
    (any was in before { was.id == lot.id and was.name == lot.name })
      or every other in before { other.id == lot.id or not other.is_called(lot.name) }
  }
}

spec fn keeps_every_history(before: [Lot], after: [Lot]) -> Bool {
  before.size <= after.size and every i, was in before {
    after[i].id == was.id
      and was.history.size <= after[i].history.size
      and after[i].history[..was.history.size] == was.history
  }
}

pub fn Shed.new() -> Shed { Shed {} }

spec fn names_a_place(lot: Lot) -> Bool {
  lot.inspection is some(current) and current.next_place() is not none
}

// Returns the id of the lot to send her on to.
pub fn Shed.next_to_cut(self) -> Int? {
  // She's only sent where there's a potato to take, and never past such a lot.
  claim result == @lots.first_where(names_a_place)?.id

  @lots.first_where(lot => lot.state() == :in_progress)?.id
}

// Rebuilds a shed from the saved text of each of its lots, and what had been set aside earlier.
pub fn Shed.recover(pieces: [Text], earlier: [Text], next_id: Int) -> Shed {
  // Nothing is lost, and nothing is made up.
  claim every piece in pieces {
    result.set_aside.has(piece)
      or (json.try_decode<Lot>(piece) is some(lot) and result.lots.has(lot))
  }

  claim every piece in earlier { result.set_aside.has(piece) }
  claim result.lots.size + result.set_aside.size == pieces.size + earlier.size
  claim every lot in result.lots {
    any piece in pieces { json.try_decode<Lot>(piece) == some(lot) }
  }

  // A lot that can be read stays in use, unless its id is too large or another lot has it.
  claim every piece in pieces {
    if json.try_decode<Lot>(piece) is some(lot) and lot.id < Int.max_value() {
      any kept in result.lots { kept.id == lot.id }
    }
  }

  var lots = List<Lot>(), set_aside: List<Text> = earlier, free_id = next_id
  for piece in pieces {
    if json.try_decode<Lot>(piece) is some(lot)
        and lot.id < Int.max_value()
        and lots.all(other => other.id != lot.id) {
      free_id = max(free_id, lot.id + 1)
      lots.push(lot)
    } else {
      set_aside.push(piece)
    }
  }

  Shed { lots, next_id: free_id, set_aside }
}

// Returns the new lot's id, or none if its name is taken.
pub fn Shed.add(edit self, name: Str, take inspection: Inspection) -> Int? {
  claim (result is none) == any lot in old @lots { lot.is_called(name) }
  claim if result is some(id) {
    @lots == old @lots + [Lot { id, name, inspection: old inspection }]
      and old @next_id <= id < @next_id
      and @set_aside == old @set_aside
  } else {
    identical(self, old self)
  }

  if @lots.any(lot => lot.is_called(name)) { return none }
  @lots.push(Lot { id: @next_id, name, inspection })
  @next_id += 1
  @next_id - 1
}

// Returns false, and changes nothing, unless the lot is still just as it was seen, and any new name
// is free.
pub fn Shed.replace(edit self, seen: Lot, changed: Lot) -> Bool {
  require changed.id == seen.id and changed.history == seen.history
  spec is_free = every lot in old @lots { lot.id == seen.id or not lot.is_called(changed.name) }
  claim result == ((old @lots).has(seen) and (changed.name == seen.name or is_free))
  claim @lots.size == old @lots.size and every i, lot in old @lots {
    @lots[i] == if result and lot == seen { changed } else { lot }
  }

  claim identical(self, Shed { ..old self, lots: @lots })

  position = @lots.find(seen) else return false
  is_renamed = changed.name != seen.name
  if is_renamed and @lots.any(lot => lot.id != seen.id and lot.is_called(changed.name)) {
    return false
  }

  @lots[position] = changed
  true
}

pub type Refusal = changed | no_name | name_in_use | light_bin(Fate, Imbalance)

// Files the lot's inspection, and sends each bin where it's going. Returns none if that was done.
pub fn Shed.inspect_again(edit self, seen: Lot, filed: Filed) -> Refusal? {
  require seen.inspection == some(filed.inspection)
  spec has_free_name = if filed.split_to is some(name) {
    not name.is_empty() and every lot in old @lots { not lot.is_called(name) }
  } else {
    true
  }

  claim (result is none)
    == ((old @lots).has(seen)
      and has_free_name
      and has_no_light_bin(filed.bins(:stays))
      and has_no_light_bin(filed.bins(:split_off)))

  // It happens whole or not at all.
  claim if result is not none { identical(self, old self) }
  claim if result is none {
    every i, was in old @lots {
      if was == seen {
        @lots[i].name == seen.name
          and @lots[i].inspection == filed.fresh_start(:stays)
          and @lots[i].history == seen.history + [filed]
      } else {
        @lots[i] == was
      }
    }
  }

  claim if result is none and filed.split_to is some(name) {
    @lots.size == old @lots.size + 1
      and @lots.last() is some(added)
      and added.name == name
      and added.inspection == filed.fresh_start(:split_off)
      and added.history.is_empty()
  } else {
    @lots.size == old @lots.size
  }

  claim @set_aside == old @set_aside

  position = @lots.find(seen) else return :changed
  if imbalance(filed.bins(:stays)) is some(found) { return :light_bin(:stays, found) }
  if imbalance(filed.bins(:split_off)) is some(found) { return :light_bin(:split_off, found) }
  if filed.split_to is some(name) and filed.fresh_start(:split_off) is some(fresh) {
    if name.is_empty() { return :no_name }
    if @add(name, fresh) is none { return :name_in_use }
  }

  @lots[position] = Lot {
    ..seen,
    inspection: filed.fresh_start(:stays),
    history: seen.history + [filed],
  }

  none
}

// Returns false, and removes nothing, if any of the lots has changed since it was seen.
pub fn Shed.remove(edit self, seen: [Lot]) -> Bool {
  claim result == every lot in old @lots {
    every was in seen { was.id != lot.id or was == lot }
  }

  claim @lots == if result { (old @lots).filter(lot => not seen.has(lot)) } else { old @lots }
  claim identical(self, Shed { ..old self, lots: @lots })

  if @lots.any(lot => seen.any(was => was.id == lot.id and was != lot)) { return false }
  @lots.retain(lot => not seen.has(lot))
  true
}

pub fn Shed.discard(edit self, seen: [Text]) {
  claim every piece in old @set_aside { @set_aside.has(piece) == not seen.has(piece) }
  claim identical(self, Shed { ..old self, set_aside: @set_aside })

  @set_aside.retain(piece => not seen.has(piece))
}
