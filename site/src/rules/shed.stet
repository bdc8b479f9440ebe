// All of a grower's lots.
import json { Json }
import ./inspection { Inspection }

pub data Lot { key id: Int, name: Text, inspection: Inspection }

pub type Shed { pub readonly lots: List<Lot> = [], next_id: Int = 1 }
pub Shed is Json

pub fn Shed.new() -> Shed { Shed {} }

// Returns the new lot's id. Ids aren't reused, so an old link never opens some other lot.
pub fn Shed.add(edit self, name: Str, take inspection: Inspection) -> Int {
  @lots.push(Lot { id: @next_id, name, inspection })
  @next_id += 1
  @next_id - 1
}

// Returns false, and removes nothing, if any of the lots has changed since it was seen.
pub fn Shed.remove(edit self, seen: [Lot]) -> Bool {
  if @lots.any(lot => seen.any(was => was.id == lot.id and was != lot)) { return false }
  @lots.retain(lot => not seen.has(lot))
  true
}

pub fn Shed.lot(self, id: Int) -> edit Lot? { @lots[try @lots.find_where(lot => lot.id == id)] }
