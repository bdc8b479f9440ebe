// Lets her mark a place as out of reach, and warns of a verdict that rests on a cut made meanwhile.
import ../rules/inspection { Inspection, Place }
import ../rules/shed { Lot }
import ../saved
import ./crate { Crate }
import ./words

// A refusal takes the picture's room, since a toast could cover the buttons on a phone.
pub view Reach(lot: Lot, current: Inspection, place: Place) {
  var refused: Inspection? = none

  fn mark() {
    is_last = current.is_last_in_reach(place.part)
    if saved.mark_out_of_reach(lot) and is_last { @refused = current }
  }

  <div class="reach">
    if @refused == current {
      <p class="alert warning">"This is the lot's last layer in reach, so it can't be marked."</p>
    } else {
      <Crate layer={place.part.layer} spot={place.spot}/>
    }
    <button on.click={mark()}>"Can't reach it"</button>
  </div>
}

pub view ReachWarning(inspection: Inspection) {
  if inspection.verdict() is not none and inspection.has_marked_cut() {
    <p class="alert warning marked-cuts">{words.reach_warning}</p>
  }
}
