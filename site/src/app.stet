import widgets/dialog
import widgets/toasts
import ./keys
import ./rules/inspection { Inspection }
import ./rules/queue { has_no_light_bin }
import ./rules/shed { Lot, Shed }
import ./saved
import ./screens
import ./views/lot_form { LotForm }
import ./views/lot_screen { LotScreen }
import ./views/potato { Potato }
import ./views/report_screen { ReportScreen }
import ./views/set_aside { SetAside }
import ./views/shed_screen { ShedScreen }
import ./views/unsaved { Unsaved }

// No screen deletes a lot, starts one over or discards what was set aside without asking.
claim before saved.remove(_) { dialog.confirm returned true }
claim before saved.start_over(_) { dialog.confirm returned true }
claim before saved.discard(_) { dialog.confirm returned true }
claim never uses Shed.remove except [saved.remove]
claim never uses Inspection.start_over except [saved.start_over]
claim never uses Shed.discard except [saved.discard]

// Nor does any other change to a lot, such as an edit, erase its cuts unasked.
claim before Shed.replace(_, seen, changed) {
  (seen.inspection is some(was) and changed.inspection is some(now) and keeps_cuts(was, now))
    or dialog.confirm returned true
}

// Every cut is still there, unless just the last has been undone.
spec fn keeps_cuts(was: Inspection, now: Inspection) -> Bool {
  now.cuts.size >= was.cuts.size - 1
    and every i in 0..min(was.cuts.size, now.cuts.size) { now.cuts[i] == was.cuts[i] }
}

// No screen makes a lot with a bin that's too light. This isn't a claim of Inspection, since such
// lots that are already saved have to open.
claim before Shed.add(_, _, fresh) { has_no_light_bin(fresh.bins) }

claim before Shed.replace(_, seen, changed) {
  seen.inspection is some(was)
    and changed.inspection is some(now)
    and (has_no_light_bin(now.bins)
      or now.bins.map(bin => bin.tonnes) == was.bins.map(bin => bin.tonnes))
}

// A lot is looked up only to be drawn. Taps and keys are handed the one that was drawn.
claim never uses saved.lot except [lot_to_draw]

fn lot_to_draw(id: Int) -> Lot? { saved.lot(id) }

// Only the query string changes between screens, so the router doesn't do this by itself.
task start_each_screen_at_its_top {
  restart on screens.current

  Window.focus("screen")
  Window.scroll_to("top")
}

view Page() {
  on_bench = if screens.current is :lot(id) { lot_to_draw(id) } else { none }

  // steady_buttons.css lays out the screen that has the cutting buttons.
  is_cutting = on_bench is some(lot) and not lot.is_closed()

  <div class.cutting={is_cutting} on.keydown={keys.press(event, on_bench)}>
    <TopBar/>
    <main id="screen" tabindex="-1">
      if saved.is_unsaved { <Unsaved/> }
      <CurrentScreen><SetAside pieces={saved.set_aside}/></CurrentScreen>
    </main>
    <dialog.ConfirmDialog/>
    <toasts.ToastList/>
  </div>
}

view TopBar() {
  <header id="top" class="screen-only">
    <a class="name" href="/"><Potato finding={:sound}/>"One More Potato"</a>
    <nav>
      <a href="/" aria-current={if screens.current == :shed { "page" }}>
        "Shed"
      </a>
      <a href="/?show=report" aria-current={if screens.current == :report { "page" }}>
        "Report"
      </a>
    </nav>
  </header>
}

// Returns the lot whose own screen is to be shown. A closed lot has that in place of its form.
fn lot_with_own_screen() -> Lot? {
  match screens.current {
    :lot(id) => lot_to_draw(id)
    :edit_lot(id) if lot_to_draw(id) is some(lot) and lot.is_closed() => lot
    else => none
  }
}

// `children` is a notice. It's either handed to a lot's screen to place, or put above the title.
view CurrentScreen(children: view()) {
  if lot_with_own_screen() is some(lot) {
    <LotScreen key={screens.current} lot={lot}>children()</LotScreen>
  } else {
    children()
    match screens.current {
      :shed => <ShedScreen/>
      :report => <ReportScreen/>
      :new_lot => <LotForm key="new" existing={none}/>
      :edit_lot(id) if lot_to_draw(id) is some(lot) => <LotForm key={id} existing={lot}/>
      :edit_lot(_) | :lot(_) => <NoSuchLot/>
    }
  }
}

view NoSuchLot() {
  <h1>"That lot isn't in this shed"</h1>
  <p>
    "It may have been deleted, or saved in another browser. " <a href="/">"Back to the shed"</a>
  </p>
}
