import browser
import icons { Icon }
import router
import widgets/dialog
import widgets/menus
import ../rules/inspection { Inspection }
import ../rules/record_sheet { record_sheet }
import ../rules/shed { Lot }
import ../saved
import ./words

action start_over(lot: Lot, current: Inspection) {
  skip if running

  var detail = ""
  if not current.cuts.is_empty() {
    detail += "This erases what you found in {words.potatoes(current.cuts.size)}. "
  }

  if not current.out_of_reach.is_empty() { detail += "Every layer goes back in reach. " }
  if await dialog.confirm(
    "Start {lot.name} over?",
    "{detail}The bins and rates stay.",
    accept: if current.cuts.is_empty() { "Clear the marks" } else { "Erase the cuts" },
    is_destructive: true,
  ) {
    saved.start_over(lot)
  }
}

action delete(lot: Lot) {
  skip if running

  detail = "Its bins and its cuts will be gone for good, and its history goes too."
  if await dialog.confirm("Delete {lot.name}?", detail, accept: "Delete", is_destructive: true) {
    if saved.remove([lot]) { router.replace("/") }
  }
}

pub view LotMenu(lot: Lot) {
  <menus.Menu aria-label="Lot options" class="button icon screen-only">
    view label() { <Icon name={icons.ellipsis}/> }
    if not lot.is_closed() {
      <menus.MenuLink href="/?edit={lot.id}">"Edit lot"</menus.MenuLink>
    }
    <menus.MenuItem
      disabled={not lot.has_cuts()}
      on.click={Files.download(File([record_sheet(lot)], "{lot.name}.csv"))}
    >
      "Download the cuts"
    </menus.MenuItem>
    if lot.inspection is some(current) {
      <menus.MenuItem
        disabled={current.cuts.is_empty() and current.out_of_reach.is_empty()}
        on.click={start_over(lot, current)}
      >
        "Start over"
      </menus.MenuItem>
    }
    <menus.MenuItem on.click={delete(lot)}>"Delete lot"</menus.MenuItem>
  </menus.Menu>
}
