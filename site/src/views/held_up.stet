// Says why a lot is held up, and what it's waiting for.
import ../rules/inspection { Inspection }
import ../rules/plan { Zone }
import ./words

table why_held_up(zone: Zone) -> Str {
  :keep    => "A lot isn't kept until every part has been sampled."
  :ship    => "A lot isn't shipped until every bin has given a potato."
  :between => "The last cuts before the limit go to unsampled parts."
}

pub view HeldUp(inspection: Inspection) {
  <div class="held-up">
    <p class="eyebrow">"No verdict yet"</p>
    <h2>{words.status(:held_up)}</h2>
    <p>{why_held_up(inspection.zone())}</p>
    <WaitingFor inspection={inspection}/>
    <p class="note">"When you can get there, choose Back in reach under Bins."</p>
  </div>
}

pub view WaitingFor(inspection: Inspection) {
  needed = inspection.urgent_parts()
  first = needed.first() else return
  name = "{inspection.bins[first.bin].name}, {first.layer.name} layer"
  others = (needed.size - 1).with_noun("more part", "more parts")

  <p>
    "Out of reach: "
    <strong>
      if needed.size == 1 { "{name}" } else { "{name}, and {others}" }
    </strong>
  </p>
}
