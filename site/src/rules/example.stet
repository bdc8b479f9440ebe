// Made-up lots, which let a visitor see each outcome without cutting anything.
import time { Date }
import ./cuts { Finding }
import ./inspection { Inspection }
import ./plan { Plan, usual_plan }
import ./queue { Bin, Load }
import ./shed { Shed }

pub fn numbered_bins(loads: [Load], first: Int) -> List<Bin> {
  List.filled_by(loads.size, i => Bin { name: "Bin {first + i}", tonnes: loads[i] })
}

// `findings` has a letter for each cut: "r" for rotten, "b" for bruised, and "." for sound.
pub fn record_all(edit inspection: Inspection, findings: Str, today: Date) {
  for letter in findings.replace(" ", "").bytes { inspection.record(finding_for(letter), today) }
}

table finding_for(letter: u8) -> Finding {
  'r'  => :rotten
  'b'  => :bruised
  else => :sound
}

data Example { name: Text, bins: List<Bin>, findings: Text, plan: Plan = usual_plan }

fn examples() -> List<Example> {
  [
    Example {
      name: "Long Acre Maris Piper",
      bins: numbered_bins([20, 20, 20, 20, 20, 20], 1),
      findings: "... .b. ... r.. .",
    },
    Example {
      name: "Wet Corner King Edward",
      bins: numbered_bins([18, 18, 18, 18], 7),
      findings: "... b.. ..r ... ... ... rrr",
    },
    Example {
      name: "Stony Field Desiree",
      bins: numbered_bins([30, 30, 30], 11),
      findings: "... b.b ... ... .bb ... .b. b.. ... ... .",
    },
    Example {
      name: "Church Piece Charlotte",
      bins: numbered_bins([12, 12], 14),
      findings: "..r ... .b. ... .r. ... ... b.. ... r.. ... ... ... .",
      plan: Plan { ..usual_plan, limit: 40 },
    },
  ]
}

pub fn add_to(edit store: Shed, today: Date) {
  for example in examples() {
    var inspection = Inspection(example.plan, example.bins)
    record_all(edit inspection, example.findings, today)
    _ = store.add(example.name, inspection)
  }
}
