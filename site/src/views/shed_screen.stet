// The first screen, which lists the lots, or explains the page while there are none.
import icons { Icon }
import widgets/dialog
import ../rules/cuts { Finding }
import ../rules/shed { Lot }
import ../rules/state { State }
import ../saved
import ./dates { Dates }
import ./out_of_reach { ReachWarning }
import ./potato { Potato }
import ./state_tag { StateTag }
import ./words

action empty_shed() {
  skip if running

  seen = saved.lots
  detail = "Every lot, with its bins, its cuts and its history, will be gone for good."
  if await dialog.confirm("Empty the shed?", detail, accept: "Delete all", is_destructive: true) {
    _ = saved.remove(seen)
  }
}

fn progress(states: [State]) -> Text {
  finished = states.count(state => state is :finished(_))
  open = states.count(state => state != :closed)
  closed = states.count(state => state == :closed)
  var parts = List<Text>()
  if open > 0 {
    parts.push("{finished} of {open.with_noun("lot", "lots")} finished")
  }

  if closed > 0 { parts.push("{closed.with_noun("lot", "lots")} closed") }
  parts.join(" · ")
}

pub view ShedScreen() {
  <title>"One More Potato"</title>
  if saved.lots.is_empty() {
    <Welcome/>
  } else {
    <div class="heading">
      <hgroup>
        <h1>"Your shed"</h1>
        <p>{progress(saved.lots.map(lot => lot.state()))}</p>
      </hgroup>
      <a class="button primary" href="/?show=new"><Icon name={icons.plus}/>"Add a lot"</a>
    </div>
    <div class="lots">
      for lot in saved.lots { <LotCard lot={lot}/> }
    </div>
    <div class="heading">
      <p class="note">"Your lots are saved in this browser, and nowhere else."</p>
      <button class="ghost" on.click={empty_shed()}>"Empty the shed"</button>
    </div>
  }
}

view Welcome() {
  <div class="welcome">
    <div class="specimens">
      for finding in Finding.all {
        <figure><Potato finding={finding}/><figcaption>{finding.label}</figcaption></figure>
      }
    </div>
    <h1>"Stop cutting as soon as you know."</h1>
    <p>
      "Every potato you cut is one you can't sell. This page weighs the evidence after each one, "
      "and tells you when it's enough to keep a lot in storage or send it out early."
    </p>
    <div class="row">
      <a class="button primary" href="/?show=new">"Add your first lot"</a>
      <button on.click={saved.add_examples()}>"Try an example shed"</button>
    </div>
  </div>
  <ol class="steps">
    <li class="panel">
      <h2>"Describe a lot"</h2>
      <p>"List its bins, and say how much rot you can live with and how much you can't."</p>
    </li>
    <li class="panel">
      <h2>"Cut where it says"</h2>
      <p>"It names a bin, a layer and a spot. You tap what you find inside."</p>
    </li>
    <li class="panel">
      <h2>"Load in order"</h2>
      <p>
        "You get a verdict for each lot, the bins where trouble gathers, and what to ship first."
      </p>
    </li>
  </ol>
}

view LotCard(lot: Lot) {
  state = lot.state()

  <article class="panel lot {words.tone(state)}">
    <div class="heading">
      <h2><a href="/?lot={lot.id}">{lot.name}</a></h2>
      <StateTag state={state}/>
    </div>
    if lot.inspection is some(current) {
      <p class="note">"{words.size_of(current)} · {words.rot_found(current)}"</p>
      <ReachWarning inspection={current}/>
      <Dates inspection={current}/>
      <div class="tray">
        for i, cut in current.cuts key i { <Potato finding={cut.finding}/> }
      </div>
    } else {
      <p class="note">{words.why_closed}</p>
    }
  </article>
}
