// The end of the job: a verdict for each lot, the bins with clustered trouble, and what to ship
// first.
import icons { Icon }
import locale
import ../calendar
import ../rules/clusters { Cluster, has_too_few_to_compare }
import ../rules/inspection { Inspection, Verdict }
import ../rules/shed { Lot }
import ../rules/shipping { Shipment, Urgency, shipping_order }
import ../saved
import ./dates { Dates }
import ./held_up { WaitingFor }
import ./history { LastFiled }
import ./order_table { OrderTable }
import ./out_of_reach { ReachWarning }
import ./potato { Potato }
import ./state_tag { StateTag }
import ./unequal_bins { UnequalBins }
import ./words

pub view ReportScreen() {
  live order = shipping_order(saved.store)
  live unfinished = saved.lots.filter(lot => lot.state().is_unfinished())

  <title>"Report · One More Potato"</title>
  <div class="heading">
    <hgroup>
      <h1>"Shed report"</h1>
      <p>"Today is {words.day(calendar.today)}"</p>
      <p>"Based on {words.potatoes(@order.sum(shipment => shipment.counts.total()))}"</p>
    </hgroup>
    <button
      class="primary screen-only"
      disabled={@order.is_empty() and not @unfinished.any(lot => lot.has_cuts())}
      on.click={Window.print()}
    >
      <Icon name={icons.printer}/>"Print"
    </button>
  </div>
  if not @unfinished.is_empty() {
    <p class="alert warning">
      <span>
        "Not finished, and so not in the totals or the shipping order: "
        "{locale.list(@unfinished.map(lot => lot.name))}. "
        if saved.store.next_to_cut() is some(id) {
          <a class="screen-only" href="/?lot={id}">"Carry on cutting"</a>
        }
      </span>
    </p>
  }
  if @order.is_empty() {
    <p class="panel empty">"The report fills in as each lot reaches its verdict."</p>
  } else {
    <Totals order={@order}/>
    <div class="pair">
      <section class="panel">
        <h2>"Verdicts"</h2>
        for lot in saved.lots {
          if lot.inspection is some(current) and current.verdict() is some(verdict) {
            <LotVerdict lot={lot} current={current} verdict={verdict}/>
          }
        }
      </section>
      <Clusters order={@order} lots={saved.lots}/>
    </div>
    <OrderTable order={@order}/>
  }
  if not @unfinished.is_empty() { <Unfinished lots={@unfinished}/> }
}

view Unfinished(lots: [Lot]) {
  <section class="panel unfinished">
    <h2>"Unfinished lots"</h2>
    for lot in lots {
      state = lot.state()
      <article>
        <div class="heading">
          <h3><a href="/?lot={lot.id}">{lot.name}</a></h3>
          if state == :held_up { <StateTag state={state}/> }
        </div>
        if lot.inspection is some(current) {
          <p class="note">{words.rot_found(current)}</p>
          if state == :held_up { <WaitingFor inspection={current}/> }
          <Dates inspection={current}/>
        }
        <LastFiled history={lot.history}/>
      </article>
    }
  </section>
}

view Totals(order: [Shipment]) {
  <dl class="totals">
    for urgency in Urgency.all {
      bins = order.filter(shipment => shipment.urgency() == urgency)
      if bins.is_empty() { continue }
      <div class="panel tone-{urgency.name}">
        <dt>{urgency.label}</dt>
        <dd>{words.weight(bins.sum(shipment => shipment.bin.tonnes))}</dd>
      </div>
    }
  </dl>
}

view LotVerdict(lot: Lot, current: Inspection, verdict: Verdict) {
  <article class="verdict">
    <div class="heading">
      <h3><a href="/?lot={lot.id}">{lot.name}</a></h3>
      <StateTag state={:finished(verdict)}/>
    </div>
    <p class="note">{words.reason(current, verdict)}</p>
    <ReachWarning inspection={current}/>
    <Dates inspection={current}/>
    <LastFiled history={lot.history}/>
    <UnequalBins inspection={current}/>
  </article>
}

fn luck(chance: F64) -> Text {
  if chance < 0.001 {
    "less than 1 time in 1,000"
  } else {
    "about 1 time in {(1.0 / chance).to_fixed(0)}"
  }
}

fn describe(cluster: Cluster) -> Text {
  (here, elsewhere) = (cluster.here, cluster.elsewhere)
  "{here.found} of {here.of} were {cluster.trouble.adjective}, "
    + "against {elsewhere.found} of {elsewhere.of} in the rest of the lot. "
    + "Luck alone would do that to this bin {luck(cluster.chance)}."
}

view Clusters(order: [Shipment], lots: [Lot]) {
  uncompared =
    lots.filter(lot => lot.inspection is some(current) and has_too_few_to_compare(current))

  <section class="panel">
    <h2>"Clustered trouble"</h2>
    for i, shipment in order key i {
      cluster = shipment.cluster else continue
      <article class="cluster tone-{cluster.trouble.name}">
        <Potato finding={if cluster.trouble == :bruising { :bruised } else { :rotten }}/>
        <div>
          <div class="heading">
            <h3>"{shipment.bin.name}, {shipment.lot_name}"</h3>
            <span class="tag">{cluster.trouble.label}</span>
          </div>
          <p class="note">{describe(cluster)}</p>
        </div>
      </article>
    }
    for lot in uncompared { <p>"Too few were cut to compare the bins of {lot.name}."</p> }
    if uncompared.is_empty() and order.all(shipment => shipment.cluster is none) {
      <p>"No bin stands out from the rest of its lot."</p>
    }
    <p class="note caution">
      "A few cuts from each bin can miss a pocket of rot, so keep an eye out for wet patches and smells."
    </p>
  </section>
}
