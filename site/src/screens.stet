// Each screen's address is a query string, so a reload works on any host that serves plain files.
import router

pub type Screen = shed | new_lot | lot(Int) | edit_lot(Int) | report

pub live current = screen_at_address()

fn id_in_address(name: Str) -> Int? { (try router.query(name)).to_int() }

fn screen_at_address() -> Screen {
  if id_in_address("lot") is some(id) { return :lot(id) }
  if id_in_address("edit") is some(id) { return :edit_lot(id) }
  match router.query("show") else "" {
    "new" => :new_lot
    "report" => :report
    else => :shed
  }
}
