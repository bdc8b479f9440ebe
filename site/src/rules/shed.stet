// All of a grower's lots.
import json { Json }
import ./inspection { Inspection }

pub data Lot { key id: Int, name: Text, inspection: Inspection }

pub type Shed { pub readonly lots: List<Lot> = [], next_id: Int = 1 }
pub Shed is Json

pub fn Shed.new() -> Shed { Shed {} }

// Returns the new lot's id. Ids aren't reused, so an old link never opens some other lot.
pub fn Shed.add(edit self, name: Str, take inspection: Inspection) -> Int {
  @lots.push(Lot { id: @next_id, name, inspection })
  @next_id += 1
  @next_id - 1
}

pub fn Shed.remove(edit self, id: Int) { @lots.retain(lot => lot.id != id) }

pub fn Shed.lot(self, id: Int) -> edit Lot? { @lots[try @lots.find_where(lot => lot.id == id)] }
