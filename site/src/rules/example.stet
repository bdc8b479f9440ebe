// Made-up lots, which let a visitor see each outcome without cutting anything.
import ./cuts { Finding }
import ./inspection { Inspection }
import ./plan { Plan, usual_plan }
import ./queue { Bin, Load }
import ./shed { Shed }

// `findings` has a letter for each cut: "r" for rotten, "b" for bruised, and "." for sound.
pub fn inspected(
  loads: [Load],
  findings: Str,
  plan: Plan = usual_plan,
  first_bin: Int = 1,
) -> Inspection {
  bins = List.filled_by(loads.size, i => Bin { name: "Bin {first_bin + i}", tonnes: loads[i] })
  var lot = Inspection(plan, bins)
  for letter in findings.replace(" ", "").bytes { lot.record(finding_for(letter)) }

  lot
}

table finding_for(letter: u8) -> Finding {
  'r'  => :rotten
  'b'  => :bruised
  else => :sound
}

pub fn add_to(edit store: Shed) {
  _ = store.add("Long Acre Maris Piper", inspected([20, 20, 20, 20, 20, 20], "... .b. ... r.. ."))
  _ = store.add(
    "Wet Corner King Edward",
    inspected([18, 18, 18, 18], "... b.. ..r ... ... ... rrr", first_bin: 7),
  )
  _ = store.add(
    "Stony Field Desiree",
    inspected([30, 30, 30], "... b.b ... ... .bb ... .b. b.. ... ... .", first_bin: 11),
  )
  _ = store.add(
    "Church Piece Charlotte",
    inspected(
      [12, 12],
      "..r ... .b. ... .r. ... ... b.. ... r.. ... ... ... .",
      plan: Plan { ..usual_plan, limit: 40 },
      first_bin: 14,
    ),
  )
}
