// A lot's filed inspections.
import locale
import ../rules/clusters { cluster_in }
import ../rules/filing { Fate, Filed }
import ./out_of_reach { ReachWarning }
import ./state_tag { StateTag }
import ./words

pub view History(history: [Filed]) {
  if not history.is_empty() {
    <section class="panel history">
      <h2>"History"</h2>
      for i, filed in reverse history key i { <Entry filed={filed} number={i + 1}/> }
    </section>
  }
}

pub view LastFiled(history: [Filed]) {
  if history.last() is some(filed) {
    inspection = filed.inspection
    <p class="note last-filed">
      "Last inspection: {words.status(inspection.state())}, {words.day_of(inspection)}, "
      "{words.rot_found(inspection)}"
      // It's part of this line, so that it isn't taken for a warning about the new verdict.
      if inspection.has_marked_cut() { ". {words.reach_warning}" }
    </p>
  }
}

fn names(filed: Filed, fate: Fate) -> Text { locale.list(filed.bins(fate).map(bin => bin.name)) }

view Entry(filed: Filed, number: Int) {
  inspection = filed.inspection

  <article>
    <div class="heading">
      <h3>{words.day_of(inspection)}</h3>
      <StateTag state={inspection.state()}/>
    </div>
    <p class="note">
      "Inspection {number} · {words.size_of(inspection)} · "
      "{words.rate(inspection.plan.acceptable)} against {words.rate(inspection.plan.unacceptable)}"
    </p>
    <p>{words.counts(inspection.counts())}</p>
    <ReachWarning inspection={inspection}/>
    for position, bin in inspection.bins key position {
      if cluster_in(inspection, position) is some(cluster) {
        <p>"{cluster.trouble.label} in {bin.name}"</p>
      }
    }
    if filed.split_to is some(name) { <p>"{names(filed, :split_off)} split off to {name}"</p> }
    if filed.fates.has(:left) { <p>"{names(filed, :left)} left the shed"</p> }
  </article>
}
