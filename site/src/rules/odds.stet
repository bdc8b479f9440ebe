// Works out how a plan would treat a lot whose true rate of rot is known.
import ./plan { Plan }
import ./queue { layers_in_bin }

// The first three are chances, and add up to 1.
pub data Odds { keep: F64 = 0.0, ship: F64 = 0.0, undecided: F64 = 0.0, mean_cuts: F64 = 0.0 }

// Follows every way that the test could go. It's exact for equal bins with the rot spread evenly,
// since they're then reached in order, and no part is cut twice until every part has been sampled.
pub fn odds_at(rate: F64, terms: Plan, bin_count: Size) -> Odds {
  require bin_count > 0

  (scale, last) = (terms.scale(), bin_count - 1)
  var odds = Odds {}

  // `running[furthest][rotten]` is the chance of having found that many with no verdict yet, where
  // `furthest` is the last bin to have been reached, once the next cut is made.
  var running = List.filled(bin_count, List.filled(terms.limit + 1, 0.0))
  running[0][0] = 1.0

  // No running test has found more than this, so the rest of each row can be skipped.
  var most_rotten = 0
  for cuts in 1..=terms.limit {
    for furthest in reverse min((cuts - 1) / layers_in_bin, last)..=min(cuts - 1, last) {
      for rotten in reverse 0..=min(most_rotten + 1, cuts) {
        one_fewer = if rotten == 0 { 0.0 } else { running[furthest][rotten - 1] }
        chance = running[furthest][rotten] * (1.0 - rate) + one_fewer * rate
        running[furthest][rotten] = 0.0
        if chance == 0.0 { continue }
        match scale.zone(scale.evidence(rotten, cuts - rotten)) {
          :ship if furthest == last => odds.ship += chance
          :keep if cuts >= bin_count * layers_in_bin => odds.keep += chance
          zone => {
            moves_on = zone == :ship or cuts == (furthest + 1) * layers_in_bin
            next = if moves_on and furthest < last { furthest + 1 } else { furthest }
            running[next][rotten] += chance
            most_rotten = max(most_rotten, rotten)
            continue
          }
        }

        odds.mean_cuts += chance * F64(cuts)
      }
    }
  }

  odds.undecided = running.sum(row => row.sum())
  odds.mean_cuts += odds.undecided * F64(terms.limit)
  odds
}
