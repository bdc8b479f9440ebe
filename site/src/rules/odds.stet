// Works out how a plan would treat a lot whose true rate of rot is known.
import ./plan { Plan }

// The first three are chances, and add up to 1.
pub data Odds { keep: F64 = 0.0, ship: F64 = 0.0, undecided: F64 = 0.0, mean_cuts: F64 = 0.0 }

// Follows every way that the test could go. It's exact for equal bins with the rot spread evenly,
// since the first `part_count` cuts then sample every part.
pub fn odds_at(rate: F64, terms: Plan, part_count: Int) -> Odds {
  scale = terms.scale()
  var odds = Odds {}

  // For each number of rotten potatoes, the chance of having found that many with no verdict yet.
  var running: List<F64> = [1.0]
  for cuts in 1..=terms.limit {
    running.push(0.0)
    for rotten in reverse 0..=cuts {
      one_fewer = if rotten == 0 { 0.0 } else { running[rotten - 1] }
      chance = running[rotten] * (1.0 - rate) + one_fewer * rate
      running[rotten] = chance
      if chance == 0.0 { continue }
      match scale.zone(scale.evidence(rotten, cuts - rotten)) {
        :ship => odds.ship += chance
        :keep if cuts >= part_count => odds.keep += chance
        else => continue
      }

      odds.mean_cuts += chance * F64(cuts)
      running[rotten] = 0.0
    }
  }

  odds.undecided = running.sum()
  odds.mean_cuts += odds.undecided * F64(terms.limit)
  odds
}
