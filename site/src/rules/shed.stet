// All of a grower's lots.
import json { Json }
import ./inspection { Inspection }

pub data Lot { key id: Int, name: Text, inspection: Inspection }

pub type Shed { pub readonly lots: List<Lot> = [], next_id: Int = 1 }
  // Ids aren't shared or reused, so a link never opens some other lot.
  claim every lot in @lots { lot.id < @next_id }
  // allow(slow-guard): lots are typed in by hand, so a shed has only dozens.
  claim every later in 0..@lots.size {
    every earlier in 0..later { @lots[earlier].id != @lots[later].id }
  }

pub Shed is Json

pub fn Shed.new() -> Shed { Shed {} }

// Returns the new lot's id.
pub fn Shed.add(edit self, name: Str, take inspection: Inspection) -> Int {
  claim @lots == old @lots + [Lot { id: result, name, inspection: old inspection }]
  claim old @next_id <= result < @next_id

  @lots.push(Lot { id: @next_id, name, inspection })
  @next_id += 1
  @next_id - 1
}

// Returns false, and changes nothing, unless the lot is still just as it was seen.
pub fn Shed.replace(edit self, seen: Lot, changed: Lot) -> Bool {
  require changed.id == seen.id
  claim result == (old @lots).has(seen)
  claim @lots.size == old @lots.size and every i, lot in old @lots {
    @lots[i] == if lot == seen { changed } else { lot }
  }

  claim identical(self, Shed { ..old self, lots: @lots })

  position = @lots.find(seen) else return false
  @lots[position] = changed
  true
}

// Returns false, and removes nothing, if any of the lots has changed since it was seen.
pub fn Shed.remove(edit self, seen: [Lot]) -> Bool {
  claim result == every lot in old @lots {
    every was in seen { was.id != lot.id or was == lot }
  }

  claim @lots == if result { (old @lots).filter(lot => not seen.has(lot)) } else { old @lots }
  claim identical(self, Shed { ..old self, lots: @lots })

  if @lots.any(lot => seen.any(was => was.id == lot.id and was != lot)) { return false }
  @lots.retain(lot => not seen.has(lot))
  true
}
