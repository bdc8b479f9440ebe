// Every part of a lot, with the potatoes that came from it.
import ../rules/clusters { cluster_in }
import ../rules/cuts { Layer, Part }
import ../rules/inspection { Inspection }
import ../rules/queue { layers_in_bin }
import ./potato { Potato }
import ./words

pub view BinMap(inspection: Inspection, on.bring_back: Part) {
  part_count = inspection.bins.size * layers_in_bin
  next = inspection.next_place()?.part
  is_finished = inspection.verdict() is not none

  <section class="panel">
    <div class="heading">
      <h2>"Bins"</h2>
      <p class="note">"{part_count - inspection.unsampled().size} of {part_count} parts sampled"</p>
    </div>
    <div class="bins">
      for position, bin in inspection.bins key position {
        <div class="bin" tabindex="-1">
          <div class="heading">
            <h3>{bin.name}</h3><span class="note">{words.weight(bin.tonnes)}</span>
          </div>
          <div class="layers">
            for layer in Layer.all {
              part = Part { bin: position, layer }
              <Shelf inspection={inspection} part={part} is_next={next == part}/>
            }
          </div>
          for layer in Layer.all {
            part = Part { bin: position, layer }
            if not inspection.out_of_reach.has(part) { continue }
            <div class="mark">
              <p class="note">"{layer.label} is out of reach"</p>
              if not is_finished {
                <button
                  aria-label="Back in reach: {bin.name}, {layer.name}"
                  on.click={on.bring_back(part)}
                >
                  "Back in reach"
                </button>
              }
            </div>
          }
          // Looking for clusters after every cut would turn up many that are only luck.
          if is_finished and cluster_in(inspection, position) is some(cluster) {
            <span class="tag tone-{cluster.trouble.name}">{cluster.trouble.label}</span>
          }
        </div>
      }
    </div>
  </section>
}

view Shelf(inspection: Inspection, part: Part, is_next: Bool) {
  taken = inspection.cuts.filter(cut => cut.part == part)
  found = if taken.is_empty() {
    "not sampled"
  } else {
    taken.map(cut => cut.finding.name).join(", ")
  }

  <div
    class="shelf"
    class.unsampled={taken.is_empty()}
    class.next={is_next}
    class.out-of-reach={inspection.out_of_reach.has(part)}
    role="img"
    aria-label="{inspection.bins[part.bin].name}, {part.layer.name}: {found}"
  >
    <span class="level">{part.layer.name}</span>
    <span class="taken">
      for i, cut in taken key i { <Potato finding={cut.finding}/> }
    </span>
  </div>
}
