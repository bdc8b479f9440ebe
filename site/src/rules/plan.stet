// Wald's sequential probability ratio test, which weighs "this lot has the acceptable rate of rot"
// against "it has the unacceptable one".

pub const max_limit = 500

pub type Percent = Decimal(1)
pub type Rate = Percent where 0.1 <= it <= 50, "Enter a rate from 0.1 to 50."
pub type Risk = Int where 1 <= it <= 25, "Enter a risk from 1 to 25."
pub type Limit = Int where 3 <= it <= max_limit, "Enter a limit from 3 to 500."

pub data Plan {
  acceptable: Rate,
  unacceptable: Rate,
  // The chance, in percent, of shipping a lot that has the acceptable rate. This is Wald's alpha.
  ship_risk: Risk,
  // The chance of keeping a lot that has the unacceptable rate. This is his beta.
  keep_risk: Risk,
  limit: Limit,
} where acceptable < unacceptable

pub const usual_plan = Plan {
  acceptable: 3,
  unacceptable: 12,
  ship_risk: 5,
  keep_risk: 5,
  limit: 90,
}

// Evidence is the logarithm of the likelihood ratio. It's counted in tiny whole units, so that
// its sums are exact and claims about them can be proved.
pub type Weight = Int where 1 <= it <= 100_000_000_000
const units_in_one = 1e10

// Each cut's weight is rounded by up to half a unit. The lines are drawn in by more than that can
// add up to, so that a ratio which lands exactly on a line counts as reaching it.
const rounding_slack = 1000.0

// A rotten potato adds `rot` to the evidence, and any other takes `clean` away. The ship line is
// `to_ship` above the start, and the keep line is `to_keep` below it.
pub data Scale { rot: Weight, clean: Weight, to_ship: Weight, to_keep: Weight }

pub type Zone = keep | between | ship

pub fn fraction(rate: Percent) -> F64 { F64(rate.units) / 1000.0 }

fn weight(ratio: F64, slack: F64 = 0.0) -> Weight {
  (ratio.ln() * units_in_one - slack).round().to_int_clamped(1, 100_000_000_000)
}

pub fn Plan.scale(self) -> Scale {
  (good, bad) = (fraction(@acceptable), fraction(@unacceptable))
  (alpha, beta) = (F64(@ship_risk) / 100.0, F64(@keep_risk) / 100.0)
  Scale {
    rot: weight(bad / good),
    clean: weight((1.0 - good) / (1.0 - bad)),
    to_ship: weight((1.0 - beta) / alpha, slack: rounding_slack),
    to_keep: weight((1.0 - alpha) / beta, slack: rounding_slack),
  }
}

pub fn Scale.evidence(self, rotten: Int, clean: Int) -> Int { rotten * @rot - clean * @clean }

pub fn Scale.zone(self, evidence: Int) -> Zone {
  claim (result == :ship) == (evidence >= @to_ship)
  claim (result == :keep) == (evidence <= -@to_keep)

  if evidence >= @to_ship { :ship } else if evidence <= -@to_keep { :keep } else { :between }
}
