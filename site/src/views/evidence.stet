// The test's walk between its two lines, and how soon it could end.
import ../rules/cuts { Finding }
import ../rules/inspection { Inspection }
import ../rules/state { State }
import ./words

const width = 520.0
const height = 330.0
const margin = 14.0

// The chart shows `length` cuts, and evidence from `lowest` to `highest`.
data Frame { length: Int, lowest: Int, highest: Int }

fn Frame.x(self, cuts: Int) -> F64 {
  (margin + (width - 2.0 * margin) * F64(cuts) / F64(@length)).round_to(1)
}

fn Frame.y(self, evidence: Int) -> F64 {
  room_for_label = 40.0
  down = F64(@highest - evidence) / F64(@highest - @lowest)
  (room_for_label + (height - 2.0 * room_for_label) * down).round_to(1)
}

// The frame widens twenty cuts at a time, so that the chart doesn't shift at every tap.
fn frame_for(inspection: Inspection, trail: [Int], cuts_ahead: Int) -> Frame {
  scale = inspection.plan.scale()
  Frame {
    length: min(inspection.plan.limit, (inspection.cuts.size + cuts_ahead).ceil_div(20) * 20),
    lowest: min(-scale.to_keep, (trail.min() else 0)),
    highest: max(scale.to_ship, (trail.max() else 0)),
  }
}

pub view Evidence(inspection: Inspection) {
  clean_run = inspection.run_of(:sound)

  <section class="panel">
    <div class="heading">
      <h2>"Evidence"</h2>
      <p class="note">"{inspection.cuts.size} cut, of at most {inspection.plan.limit}"</p>
    </div>
    <Chart inspection={inspection} cuts_ahead={clean_run.0}/>
    if inspection.verdict() is none {
      <Outlook inspection={inspection} clean_run={clean_run}/>
    } else {
      <p class="note">
        "Each rotten potato is a jump toward Ship. Each sound or bruised one is a step toward Keep."
      </p>
    }
  </section>
}

view Outlook(inspection: Inspection, clean_run: (Int, State)) {
  if inspection.zone() == :ship {
    <p class="alert warning">
      "The ship line is reached, but the lot isn't shipped with "
      "{inspection.uncut_bins().size.with_noun("bin", "bins")} still to sample."
    </p>
  }
  if inspection.zone() == :keep {
    <p class="alert warning">
      "The keep line is reached, but the lot isn't cleared with "
      "{inspection.unsampled().size.with_noun("part", "parts")} still to sample."
    </p>
  } else if inspection.next_place() is not none {
    <dl class="outlook">
      <Ending run={clean_run} condition="If you find no more rot"/>
      <Ending run={inspection.run_of(:rotten)} condition="If the next are all rotten"/>
    </dl>
  }
}

view Ending(run: (Int, State), condition: Str) {
  (more, ending) = run
  length = if more == 1 { "one more potato" } else { "{more} more" }

  <div class={words.tone(ending)}>
    <dt class="note">{condition}</dt>
    <dd>"{words.status(ending)} after {length}"</dd>
  </div>
}

view Chart(inspection: Inspection, cuts_ahead: Int) {
  (scale, trail, now) = (inspection.plan.scale(), inspection.trail(), inspection.cuts.size)
  frame = frame_for(inspection, trail, cuts_ahead)
  points = List.filled_by(trail.size, i => "{frame.x(i)},{frame.y(trail[i])}").join(" ")

  <svg
    class="chart"
    viewBox="0 0 {width} {height + 24.0}"
    role="img"
    aria-label="The evidence after each cut. {words.rot_found(inspection)}."
  >
    <Zones ship_y={frame.y(scale.to_ship)} keep_y={frame.y(-scale.to_keep)}/>
    <Axis frame={frame} limit={inspection.plan.limit}/>
    if inspection.zone() == :between {
      steps = min(cuts_ahead, (trail[now] + scale.to_keep).ceil_div(scale.clean))
      <line
        class="ahead"
        x1={frame.x(now)}
        y1={frame.y(trail[now])}
        x2={frame.x(now + steps)}
        y2={frame.y(trail[now] - steps * scale.clean)}
      />
    }
    <polyline class="trail" points={points}/>
    for i, cut in inspection.cuts key i {
      <circle
        class="dot {cut.finding.name}"
        cx={frame.x(i + 1)}
        cy={frame.y(trail[i + 1])}
        r={dot_radius(cut.finding)}
      />
    }
    <circle class="now" cx={frame.x(now)} cy={frame.y(trail[now])} r="9"/>
  </svg>
}

table dot_radius(finding: Finding) -> Int {
  :sound   => 3
  :bruised => 4
  :rotten  => 5
}

view Zones(ship_y: F64, keep_y: F64) {
  <g class="zone tone-ship">
    <rect width={width} height={ship_y}/>
    <line x2={width} y1={ship_y} y2={ship_y}/>
    <text x={margin} y="26">"Ship early"</text>
  </g>
  <g class="zone tone-keep">
    <rect y={keep_y} width={width} height={height - keep_y}/>
    <line x2={width} y1={keep_y} y2={keep_y}/>
    <text x={margin} y={height - 14.0}>"Keep in storage"</text>
  </g>
}

view Axis(frame: Frame, limit: Int) {
  for tick in 0..=frame.length by frame.length.ceil_div(60) * 10 {
    <line class="rule" x1={frame.x(tick)} x2={frame.x(tick)} y2={height}/>
    <text class="tick" x={frame.x(tick)} y={height + 19.0}>"{tick}"</text>
  }
  if frame.length == limit {
    <line class="limit" x1={frame.x(limit)} x2={frame.x(limit)} y2={height}/>
    <text class="limit" x={frame.x(limit) - 12.0} y="26">"limit"</text>
  }
}
