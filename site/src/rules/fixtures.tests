// Builds inspections and sheds for the tests. The helpers that drive a page are in
// ../helpers.tests.
import random
import time { Date }
import ./example { numbered_bins, record_all }
import ./filing { Fate, Filed }
import ./inspection { Inspection }
import ./plan { Plan, usual_plan }
import ./queue { Load }
import ./shed { Refusal, Shed }

// The day on which a test's clock starts.
pub const first_of_march = Date { year: 2027, month: 3, day: 1 }

// `taps` has a letter for each: "r" for Rotten, "b" for Bruised, "." for Sound, and "x" for Can't
// reach it.
pub fn inspected(
  loads: [Load],
  taps: Str,
  plan: Plan = usual_plan,
  first_bin: Int = 1,
  day: Date = first_of_march,
) -> Inspection {
  var inspection = Inspection(plan, numbered_bins(loads, first_bin))
  for i, findings in taps.split('x').list() {
    if i > 0 { inspection.mark_out_of_reach() }
    record_all(edit inspection, findings, day)
  }

  inspection
}

// Its lots are called "North", "South", "East" and "West".
pub fn shed_with(inspections: [Inspection]) -> Shed {
  names = ["North", "South", "East", "West"]
  var store = Shed()
  for i, inspection in inspections { _ = store.add(names[i], inspection) }

  store
}

pub fn inspect_first_again(edit store: Shed, fates: [Fate], new_name: Str) -> Refusal? {
  seen = store.lots[0]
  current = seen.inspection else panic("the lot should be open")
  store.inspect_again(seen, Filed(current, fates, new_name))
}

// Picks one of the choices. The number beside each is its share of the draws.
pub fn draw<T: Copy>(edit rng: random.Rng, shares: [(T, Int)]) -> T {
  var ticket = rng.below(shares.sum(share => share.1))
  for (choice, share) in shares {
    if ticket < share { return choice }
    ticket -= share
  }

  panic("every ticket is in some share")
}
