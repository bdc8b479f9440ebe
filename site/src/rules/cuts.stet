// Where a potato came from, what was inside it, and how those findings add up.

pub table Finding | label: Str {
  sound           | "Sound"
  bruised         | "Bruised"
  rotten          | "Rotten"
}

pub table Layer | label: Str {
  top           | "Top"
  middle        | "Middle"
  bottom        | "Bottom"
}

// A position within a layer, as seen by someone who faces the bin.
pub table Spot | words: Str     | row: Int | column: Int {
  back_left    | "back left"    | 0        | 0
  back_center  | "back center"  | 0        | 1
  back_right   | "back right"   | 0        | 2
  left_side    | "left side"    | 1        | 0
  center       | "center"       | 1        | 1
  right_side   | "right side"   | 1        | 2
  front_left   | "front left"   | 2        | 0
  front_center | "front center" | 2        | 1
  front_right  | "front right"  | 2        | 2
}

// One layer of one bin. A bin is known by its position in its lot.
pub data Part { bin: Size, layer: Layer }

pub data Cut { part: Part, spot: Spot, finding: Finding }

pub data Tally { sound: Size, bruised: Size, rotten: Size }

pub fn Tally.total(self) -> Int { @sound + @bruised + @rotten }

pub fn Tally.count(self, finding: Finding) -> Size {
  match finding {
    :sound => @sound
    :bruised => @bruised
    :rotten => @rotten
  }
}

// Counts are never stored. They're always taken from the cuts, so the two can't drift apart.
pub fn tally(cuts: [Cut]) -> Tally {
  claim every finding: Finding {
    result.count(finding) == cuts.count(cut => cut.finding == finding)
  }

  claim result.total() == cuts.size

  Tally {
    sound: cuts.count(cut => cut.finding == :sound),
    bruised: cuts.count(cut => cut.finding == :bruised),
    rotten: cuts.count(cut => cut.finding == :rotten),
  }
}
