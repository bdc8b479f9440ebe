import big { Integer }

fn zone_after(plan: Plan, rotten: Int, clean: Int) -> Zone {
  scale = plan.scale()
  scale.zone(scale.evidence(rotten, clean))
}

// By hand, the lines are at ±ln 19 = 2.944, rot weighs ln 4 = 1.386, and a clean potato weighs
// ln(97/88) = 0.0974.
test "the usual plan keeps after 31 clean potatoes, and ships on 3 rotten in 15" {
  expect zone_after(usual_plan, 0, 30) == :between
  expect zone_after(usual_plan, 0, 31) == :keep
  expect zone_after(usual_plan, 2, 0) == :between
  expect zone_after(usual_plan, 3, 12) == :ship
  expect zone_after(usual_plan, 3, 13) == :between
}

test "a ratio that lands exactly on a line has reached it" {
  // Two rotten potatoes give 3 × 3, and the line is at 90 / 10.
  tripled = Plan { acceptable: 5, unacceptable: 15, ship_risk: 10, keep_risk: 10, limit: 50 }
  expect zone_after(tripled, 2, 0) == :ship

  // Four give 2 × 2 × 2 × 2, and the line is at 80 / 5.
  doubled = Plan { acceptable: 5, unacceptable: 10, ship_risk: 5, keep_risk: 20, limit: 50 }
  expect zone_after(doubled, 4, 0) == :ship
}

fn likelihood(rate: Rate, rotten: Size, clean: Size) -> Integer {
  Integer.from_int(rate.units).pow(rotten).mul(Integer.from_int(1000 - rate.units).pow(clean))
}

// The same test in whole numbers of any size, with no logarithms and no rounding.
fn exact_zone(plan: Plan, rotten: Size, clean: Size) -> Zone {
  good = likelihood(plan.acceptable, rotten, clean)
  bad = likelihood(plan.unacceptable, rotten, clean)
  (alpha, beta) = (plan.ship_risk, plan.keep_risk)
  if bad.mul_int(alpha).compare(good.mul_int(100 - beta)) >= 0 { return :ship }
  if bad.mul_int(100 - alpha).compare(good.mul_int(beta)) <= 0 { return :keep }
  :between
}

type Few = Int where 0 <= it <= 30

test "the zones are those of exact arithmetic" (plan: Plan, rotten: Few, clean: u8) {
  expect zone_after(plan, rotten, clean) == exact_zone(plan, rotten, clean)
}

// Generated counts seldom fall beside a line, so this walks across both.
test "each line is crossed at the same potato as in exact arithmetic" {
  plan = each(
    usual_plan,
    Plan { acceptable: 0.1, unacceptable: 50, ship_risk: 1, keep_risk: 25, limit: max_limit },
    Plan { acceptable: 0.5, unacceptable: 2, ship_risk: 25, keep_risk: 1, limit: max_limit },
    Plan { acceptable: 48, unacceptable: 50, ship_risk: 20, keep_risk: 25, limit: max_limit },
  )
  var crossings = 0
  for rotten in 0..=60 {
    for clean in 1..=max_limit - rotten {
      (before, after) = (zone_after(plan, rotten, clean - 1), zone_after(plan, rotten, clean))
      if before == after { continue }
      expect before == exact_zone(plan, rotten, clean - 1)
      expect after == exact_zone(plan, rotten, clean)
      crossings += 1
    }
  }

  expect crossings >= 5
}
