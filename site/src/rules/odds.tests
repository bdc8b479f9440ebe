import ./fixtures { first_of_march, inspected }
import ./inspection { Inspection }
import ./plan { fraction, usual_plan }
import ./queue { max_bins }

// Plays out a real inspection for every sequence of findings.
fn play_out(inspection: Inspection, rate: F64, chance: F64, edit total: Odds) {
  if inspection.verdict() is some(verdict) {
    match verdict {
      :keep => total.keep += chance
      :ship => total.ship += chance
      :undecided => total.undecided += chance
    }

    total.mean_cuts += chance * F64(inspection.cuts.size)
    return
  }

  var sound = copy inspection, rotten = copy inspection
  sound.record(:sound, first_of_march)
  rotten.record(:rotten, first_of_march)
  play_out(sound, rate, chance * (1.0 - rate), edit total)
  play_out(rotten, rate, chance * rate, edit total)
}

test "the odds are those of real inspections" {
  (bin_count, limit) = each((1, 9), (2, 11), (3, 11), (4, 12))
  terms = Plan { acceptable: 10, unacceptable: 40, ship_risk: 5, keep_risk: 20, limit }
  rate = each(0.0, 0.1, 0.4)
  var played = Odds {}
  play_out(inspected(List.filled(bin_count, 5), "", plan: terms), rate, 1.0, edit played)
  odds = odds_at(rate, terms, bin_count)
  expect odds.keep.is_near(played.keep, 1e-9) and odds.ship.is_near(played.ship, 1e-9)
  expect odds.undecided.is_near(played.undecided, 1e-9)
  expect odds.mean_cuts.is_near(played.mean_cuts, 1e-9)
}

test "a lot with no rot is always kept, once every part is sampled" {
  expect odds_at(0.0, usual_plan, 3) == Odds { keep: 1.0, mean_cuts: 31.0 }
  expect odds_at(0.0, usual_plan, 15) == Odds { keep: 1.0, mean_cuts: 45.0 }
}

// These figures were worked out by a separate program, which keeps a count of cuts for each bin.
test "the odds of the largest lot" {
  odds = odds_at(0.12, Plan { ..usual_plan, limit: 500 }, max_bins)
  expect odds.ship.is_near(0.9899641592, 1e-9) and odds.keep.is_near(0.0100356248, 1e-9)
  expect odds.mean_cuts.is_near(75.4262817468, 1e-9)
}

type BinCount = Int where 1 <= it <= max_bins

test "wrong verdicts stay within Wald's bounds" (terms: Plan, bin_count: BinCount) {
  (alpha, beta) = (F64(terms.ship_risk) / 100.0, F64(terms.keep_risk) / 100.0)
  expect odds_at(fraction(terms.acceptable), terms, bin_count).ship <= alpha / (1.0 - beta)
  expect odds_at(fraction(terms.unacceptable), terms, bin_count).keep <= beta / (1.0 - alpha)
}
