import ./cuts { Finding }
import ./inspection { Inspection }
import ./plan { Plan, usual_plan }
import ./queue { Bin, Load }

// `findings` has a letter for each cut: "r" for rotten, "b" for bruised, and "." for sound.
pub fn inspected(loads: [Load], findings: Str, plan: Plan = usual_plan) -> Inspection {
  bins = List.filled_by(loads.size, i => Bin { name: "Bin {i + 1}", tonnes: loads[i] })
  var result = Inspection(plan, bins)
  for letter in findings.bytes {
    result.record(match letter {
      'r' => :rotten
      'b' => :bruised
      else => :sound
    })
  }

  result
}
