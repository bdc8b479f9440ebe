// Reads a saved shed, which may have been damaged, or written by another version of the page.
import json
import ./shed { Shed }

// Whatever can't be read is set aside in the shed itself, so no later save can write over it.
pub fn read_shed(text: Str) -> Shed {
  // Any object reads as an empty shed, so an empty one gets a closer look.
  if json.try_decode<Shed>(text) is some(whole) and not whole.lots.is_empty() { return whole }
  read_lot_by_lot(text) catch _ { Shed.recover([], [text], 1) }
}

fn read_lot_by_lot(text: Str) -> Shed {
  saved = json.parse(text)
  pieces = saved.at("lots").list(piece => piece.json())
  Shed.recover(pieces, earlier_pieces(saved.at("set_aside")), saved.at("next_id").as_int() else 1)
}

fn earlier_pieces(saved: json.Node) -> List<Text> {
  if not saved.has_value() { return [] }
  saved.decode<List<Text>>() catch _ { [saved.json()] }
}

// Returns the name of a lot that was set aside, if that much of it can be read.
pub fn name_in(piece: Str) -> Text? {
  json.parse(piece).at("name").text(min: 1) catch _ { return none }
}
