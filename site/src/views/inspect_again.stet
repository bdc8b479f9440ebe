// Asks where each bin is going, and then files the inspection.
import unicode
import widgets/dialog
import ../rules/clusters { cluster_in }
import ../rules/filing { Fate, Filed }
import ../rules/inspection { Inspection }
import ../rules/shed { Lot, Refusal }
import ../saved
import ./words

fn explain(refusal: Refusal, new_name: Str) -> Text {
  match refusal {
    :changed => "Another tab has changed this lot since you opened these choices, "
      + "so nothing was done. Cancel, and check it."
    :no_name => "Give the new lot a name."
    :name_in_use => "There's already a lot called {unicode.trim(new_name)}."
    :light_bin(fate, found) => {
      group = if fate == :stays { "that stay" } else { "that are split off" }
      "The bins {group} are too unequal: {found.lightest.name} is too light beside "
        + "{found.heaviest.name}. Put the light and the heavy bins in different lots."
    }
  }
}

// `seen` is the lot as it was when she opened the choices, and `finished` is its inspection.
pub view InspectAgain(seen: Lot, finished: Inspection, on.close) {
  var fates = List.filled(finished.bins.size, Fate.stays)
  var new_name = ""
  var problem: Text? = none

  fn confirm() {
    if saved.inspect_again(seen, Filed(finished, @fates, @new_name)) is some(refusal) {
      @problem = explain(refusal, @new_name)
    } else {
      on.close()
    }
  }

  // It isn't a form, so that holding Enter on the button that opens it can't confirm it too.
  <dialog.AlertDialog aria-labelledby="choices-title" on.close={on.close()}>
    <div class="choices" on.input={@problem = none}>
      <h2 id="choices-title">"Inspect {seen.name} again"</h2>
      <div class="bins">
        <p class="note">
          "This inspection is filed in the lot's history, and the bins that stay begin a new one. "
          "Those you split off become a new lot."
        </p>
        for position in 0..finished.bins.size {
          <BinChoice inspection={finished} position={position} fate={edit @fates[position]}/>
        }
      </div>
      if @fates.has(:split_off) {
        <label>
          "Name of the new lot"
          <input value={edit @new_name} maxlength="60" on.keydown.enter={confirm()}/>
        </label>
      }
      <footer>
        if @problem is some(message) { <p class="alert danger" role="alert">{message}</p> }
        <p class="caution">
          if not @fates.has(:stays) { "No bin stays, so this lot will be closed. " }
          "This can't be undone."
        </p>
        <button on.click={on.close()}>"Cancel"</button>
        <button class="primary" on.click={confirm()}>"Confirm"</button>
      </footer>
    </div>
  </dialog.AlertDialog>
}

view BinChoice(inspection: Inspection, position: Size, edit fate: Fate) {
  bin = inspection.bins[position]

  <div class="choice" role="group" aria-label={bin.name}>
    <div class="heading">
      <h3>{bin.name}</h3>
      if cluster_in(inspection, position) is some(cluster) {
        <span class="tag tone-{cluster.trouble.name}">{cluster.trouble.label}</span>
      }
    </div>
    <p class="note">
      "{words.weight(bin.tonnes)} · {words.counts(inspection.counts_in(position))}"
    </p>
    <div class="fates">
      for option in Fate.all {
        <label>
          <input
            type="radio"
            name="fate-{position}"
            checked={@fate == option}
            on.change={@fate = option}
          />
          {option.label}
        </label>
      }
    </div>
  </div>
}
