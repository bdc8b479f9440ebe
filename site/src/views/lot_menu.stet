import browser
import icons { Icon }
import router
import widgets/dialog
import widgets/menus
import ../rules/record_sheet { record_sheet }
import ../rules/shed { Lot }
import ../saved
import ./words

action start_over(lot: Lot) {
  skip if running

  detail = "This erases what you found in {words.potatoes(lot.inspection.cuts.size)}. The bins and rates stay."
  if await dialog.confirm(
    "Start {lot.name} over?",
    detail,
    accept: "Erase the cuts",
    is_destructive: true,
  ) {
    saved.start_over(lot)
  }
}

action delete(lot: Lot) {
  skip if running

  detail = "Its bins and its cuts will be gone for good."
  if await dialog.confirm("Delete {lot.name}?", detail, accept: "Delete", is_destructive: true) {
    if saved.remove([lot]) { router.replace("/") }
  }
}

pub view LotMenu(lot: Lot) {
  has_no_cuts = lot.inspection.cuts.is_empty()

  <menus.Menu aria-label="Lot options" class="button icon screen-only">
    view label() { <Icon name={icons.ellipsis}/> }
    <menus.MenuLink href="/?edit={lot.id}">"Edit lot"</menus.MenuLink>
    <menus.MenuItem
      disabled={has_no_cuts}
      on.click={Files.download(File([record_sheet(lot)], "{lot.name}.csv"))}
    >
      "Download the cuts"
    </menus.MenuItem>
    <menus.MenuItem disabled={has_no_cuts} on.click={start_over(lot)}>"Start over"</menus.MenuItem>
    <menus.MenuItem on.click={delete(lot)}>"Delete lot"</menus.MenuItem>
  </menus.Menu>
}
