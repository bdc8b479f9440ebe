// Names what a lot that's held up is waiting for.
import ../rules/inspection { Inspection }

pub view WaitingFor(inspection: Inspection) {
  needed = inspection.urgent_parts()
  first = needed.first() else return
  name = "{inspection.bins[first.bin].name}, {first.layer.name} layer"
  others = (needed.size - 1).with_noun("more part", "more parts")

  <p>
    "Out of reach: "
    <strong>
      if needed.size == 1 { "{name}" } else { "{name}, and {others}" }
    </strong>
  </p>
}
