// Made-up lots, which let a visitor see each outcome without cutting anything.
import time { Date }
import ./cuts { Finding }
import ./inspection { Inspection }
import ./plan { Plan, usual_plan }
import ./queue { Bin, Load }
import ./shed { Shed }

// The day on which a test's clock starts.
pub const first_of_march = Date { year: 2027, month: 3, day: 1 }

// `findings` has a letter for each cut: "r" for rotten, "b" for bruised, and "." for sound. An "x"
// marks the named layer as out of reach.
pub fn inspected(
  loads: [Load],
  findings: Str,
  plan: Plan = usual_plan,
  first_bin: Int = 1,
  day: Date = first_of_march,
) -> Inspection {
  bins = List.filled_by(loads.size, i => Bin { name: "Bin {first_bin + i}", tonnes: loads[i] })
  var inspection = Inspection(plan, bins)
  for letter in findings.replace(" ", "").bytes {
    if letter == 'x' {
      inspection.mark_out_of_reach()
    } else {
      inspection.record(finding_for(letter), day)
    }
  }

  inspection
}

table finding_for(letter: u8) -> Finding {
  'r'  => :rotten
  'b'  => :bruised
  else => :sound
}

pub fn add_to(edit store: Shed, today: Date) {
  _ = store.add(
    "Long Acre Maris Piper",
    inspected([20, 20, 20, 20, 20, 20], "... .b. ... r.. .", day: today),
  )
  _ = store.add(
    "Wet Corner King Edward",
    inspected([18, 18, 18, 18], "... b.. ..r ... ... ... rrr", first_bin: 7, day: today),
  )
  _ = store.add(
    "Stony Field Desiree",
    inspected([30, 30, 30], "... b.b ... ... .bb ... .b. b.. ... ... .", first_bin: 11, day: today),
  )
  _ = store.add(
    "Church Piece Charlotte",
    inspected(
      [12, 12],
      "..r ... .b. ... .r. ... ... b.. ... r.. ... ... ... .",
      plan: Plan { ..usual_plan, limit: 40 },
      first_bin: 14,
      day: today,
    ),
  )
}
