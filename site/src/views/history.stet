// A lot's filed inspections.
import locale
import ../rules/clusters { cluster_in }
import ../rules/filing { Fate, Filed }
import ./out_of_reach { ReachWarning }
import ./state_tag { StateTag }
import ./words

pub view History(history: [Filed]) {
  if not history.is_empty() {
    <section class="panel history">
      <h2>"History"</h2>
      for i, filed in reverse history key i { <Entry filed={filed} number={i + 1}/> }
    </section>
  }
}

pub view LastFiled(history: [Filed]) {
  if history.last() is some(filed) {
    lot = filed.inspection
    <p class="note last-filed">
      "Last inspection: {words.status(lot.state())}, {words.day_of(lot)}, {words.rot_found(lot)}"
      // It's part of this line, so that it isn't taken for a warning about the new verdict.
      if lot.has_marked_cut() { ". {words.reach_warning}" }
    </p>
  }
}

fn names(filed: Filed, fate: Fate) -> Text { locale.list(filed.bins(fate).map(bin => bin.name)) }

view Entry(filed: Filed, number: Int) {
  lot = filed.inspection

  <article>
    <div class="heading">
      <h3>{words.day_of(lot)}</h3>
      <StateTag state={lot.state()}/>
    </div>
    <p class="note">
      "Inspection {number} · {words.size_of(lot)} · "
      "{words.rate(lot.plan.acceptable)} against {words.rate(lot.plan.unacceptable)}"
    </p>
    <p>{words.counts(lot.counts())}</p>
    <ReachWarning lot={lot}/>
    for position, bin in lot.bins key position {
      if cluster_in(lot, position) is some(cluster) {
        <p>"{cluster.trouble.label} in {bin.name}"</p>
      }
    }
    if filed.split_to is some(name) { <p>"{names(filed, :split_off)} split off to {name}"</p> }
    if filed.fates.has(:left) { <p>"{names(filed, :left)} left the shed"</p> }
  </article>
}
