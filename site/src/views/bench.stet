// Names the next place, takes the finding, and announces the verdict.
import icons { Icon }
import widgets/shortcuts
import ../keys
import ../rules/cuts { Finding }
import ../rules/inspection { Inspection, Place, Verdict }
import ../rules/plan { max_limit }
import ../rules/shed { Lot }
import ../saved
import ./dates { Dates }
import ./held_up { HeldUp }
import ./out_of_reach { Reach, ReachWarning }
import ./potato { Potato }
import ./words

const extra_cuts = 20

pub view Bench(lot: Lot, current: Inspection, on.inspect_again) {
  state = current.state()

  <section class="panel bench" aria-label="Cutting bench">
    <div class="stage" aria-live="polite">
      if state is :finished(verdict) {
        <Outcome
          lot={lot}
          current={current}
          verdict={verdict}
          on.inspect_again={on.inspect_again()}
        />
      } else if state == :held_up {
        <HeldUp inspection={current}/>
      } else if current.next_place() is some(place) {
        <NextPlace inspection={current} place={place}/>
        <Reach lot={lot} current={current} place={place}/>
      }
    </div>
    // These stay after a verdict, so that one tap too many doesn't land on something else.
    <div class="findings">
      for finding in Finding.all {
        <button
          class="finding {finding.name}"
          aria-label={finding.label}
          aria-describedby="count-{finding.name}"
          disabled={state != :in_progress}
          on.click={saved.record(lot, finding)}
        >
          <Potato finding={finding}/>
          <span>{finding.label}</span>
          <span class="count" id="count-{finding.name}">"{current.counts().count(finding)}"</span>
        </button>
      }
    </div>
    <LastCut lot={lot} current={current}/>
    // The dates can grow, so they're below the buttons, which mustn't move.
    <Dates inspection={current}/>
    <p class="keys note">
      for command in keys.commands key command.label {
        <span><shortcuts.KeyCaps keys={command.keys}/>" {command.label}"</span>
      }
    </p>
  </section>
}

view NextPlace(inspection: Inspection, place: Place) {
  name = inspection.bins[place.part.bin].name

  <div class="place">
    <p class="eyebrow">"Take potato {inspection.cuts.size + 1} from"</p>
    <h2 class.long={name.char_count() > 8}>{name}</h2>
    <p class="layer">"{place.part.layer.label} layer"</p>
    <p class="spot">{place.spot.words}</p>
  </div>
}

view Outcome(lot: Lot, current: Inspection, verdict: Verdict, on.inspect_again) {
  limit = current.plan.limit
  extra = min(extra_cuts, max_limit - limit)

  <div class="outcome {words.tone(:finished(verdict))}">
    <p class="eyebrow">"Put the knife down"</p>
    <h2>{words.advice(verdict)}</h2>
    <p class="reason">{words.reason(current, verdict)}</p>
    <ReachWarning inspection={current}/>
    <div class="row">
      if verdict == :undecided and extra > 0 {
        <button on.click={saved.raise_limit(lot, limit + extra)}>"Allow {extra} more"</button>
      }
      <button on.click={on.inspect_again()}>"Inspect again"</button>
      if saved.store.next_to_cut() is some(id) {
        <a class="button primary" href="/?lot={id}">"Next lot"</a>
      } else {
        <a class="button primary" href="/?show=report">"See the report"</a>
      }
    </div>
  </div>
}

view LastCut(lot: Lot, current: Inspection) {
  cuts = current.cuts

  <div class="last">
    <p class="note">
      if cuts.last() is some(cut) {
        "Potato {cuts.size} was {cut.finding.name}: {words.place(current, cut.part, cut.spot)}."
      } else {
        "Take the first one you touch, without looking. If it has both a bruise and rot, it's rotten."
      }
    </p>
    <button disabled={cuts.is_empty()} on.click={saved.undo(lot)}>
      <Icon name={icons.undo_2}/>"Undo"
    </button>
  </div>
}
