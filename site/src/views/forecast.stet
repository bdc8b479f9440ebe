// Shows what a plan would do before any potato is cut for it.
import ../rules/odds { odds_at }
import ../rules/plan { Plan, Rate, fraction }
import ./words

const width = 520.0
const height = 130.0
const steps = 40

// Outlines the area under a curve, whose heights run from 0 to 1 and are evenly spaced.
fn area_under(curve: [F64]) -> Text {
  points = List.filled_by(
    curve.size,
    i => "{width * F64(i) / F64(steps)},{(height * (1.0 - curve[i])).to_fixed(1)}",
  )
  "0,{height} {points.join(" ")} {width},{height}"
}

// Rounding mustn't make a chance look like a certainty.
fn chance_text(chance: F64) -> Text {
  if 0.0 < chance < 0.005 { return "under 1%" }
  if 0.995 <= chance < 1.0 - 1e-12 { return "over 99%" }
  "{(chance * 100.0).to_fixed(0)}%"
}

pub view Forecast(terms: Plan, bin_count: Size) {
  widest = fraction(terms.unacceptable) * 1.5
  outcomes = List.filled_by(steps + 1, i => odds_at(widest * F64(i) / F64(steps), terms, bin_count))

  <div class="heading">
    <h3>"How this would turn out"</h3>
    <p class="row legend">
      <span class="tag tone-keep">"Keep"</span>
      <span class="tag tone-undecided">"Undecided"</span>
      <span class="tag tone-ship">"Ship"</span>
    </p>
  </div>
  <figure>
    <svg
      viewBox="0 0 {width} {height}"
      role="img"
      aria-label="The chance of each verdict, by the lot's true rate of rot"
    >
      <rect class="ship" width={width} height={height}/>
      <polygon class="undecided" points={area_under(outcomes.map(it => it.keep + it.undecided))}/>
      <polygon class="keep" points={area_under(outcomes.map(it => it.keep))}/>
      for i, rate in [terms.acceptable, terms.unacceptable] key i {
        x = (width * fraction(rate) / widest).round()
        <line x1={x} x2={x} y2={height}/>
      }
    </svg>
    <figcaption class="heading note">
      <span>"0%"</span>
      <span>"true rot in the lot"</span>
      <span>"{(widest * 100.0).round_to(2)}%"</span>
    </figcaption>
  </figure>
  <dl class="cases">
    <Case rate={terms.acceptable} terms={terms} bin_count={bin_count}/>
    <Case rate={terms.unacceptable} terms={terms} bin_count={bin_count}/>
  </dl>
  if outcomes[0].keep == 0.0 {
    <p class="alert warning">
      "Even a lot with no rot couldn't be kept within this limit. Raise it, or set the rates further apart."
    </p>
  }
  <p class="note">"This assumes equal bins, with the rot spread evenly."</p>
}

view Case(rate: Rate, terms: Plan, bin_count: Size) {
  outcome = odds_at(fraction(rate), terms, bin_count)

  <div>
    <dt>"A lot with {words.rate(rate)} rot"</dt>
    <dd>
      "is kept {chance_text(outcome.keep)} of the time, shipped {chance_text(outcome.ship)} and "
      "undecided {chance_text(outcome.undecided)}, after about {outcome.mean_cuts.to_fixed(0)} cuts."
    </dd>
  </div>
}
