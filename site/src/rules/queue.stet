// Chooses where the next potato comes from.
import ./cuts { Cut, Layer, Part, Spot }

pub const max_bins = 40
pub const layers_in_bin = 3

pub type Tonnes = Decimal(1)
pub type Load = Tonnes where 0.1 <= it <= 100_000, "Enter a weight from 0.1 to 100,000."
pub data Bin { name: Text, tonnes: Load }

// Each bin weighs at least half as much as the heaviest, or at least 5% of the lot. Every bin has
// to be sampled and every potato counts the same, so lighter ones could outvote most of the crop.
pub spec fn has_no_light_bin(bins: [Bin]) -> Bool {
  every bin in bins {
    (every other in bins { 2 * bin.tonnes.units >= other.tonnes.units })
      or 100 * bin.tonnes.units >= 5 * bins.sum(other => other.tonnes.units)
  }
}

pub data Imbalance { lightest: Bin, heaviest: Bin }

// Returns none unless some bin is too light. Of bins that weigh the same, it gives the first.
pub fn imbalance(bins: [Bin]) -> Imbalance? {
  claim (result is none) == has_no_light_bin(bins)

  lightest = try bins.min_by(bin => bin.tonnes)
  heaviest = try bins.max_by(bin => bin.tonnes)
  (least, whole) = (lightest.tonnes.units, bins.sum(bin => bin.tonnes.units))
  if least * 2 >= heaviest.tonnes.units or least * 20 >= whole { return none }
  Imbalance { lightest, heaviest }
}

pub fn is_sampled(part: Part, cuts: [Cut]) -> Bool { cuts.any(cut => cut.part == part) }

// Bin by bin, and from the top down.
pub spec fn is_in_order(listed: [Part]) -> Bool {
  every later in 0..listed.size {
    every earlier in 0..later { rank(listed[earlier]) < rank(listed[later]) }
  }
}

pub spec fn rank(part: Part) -> Int { part.bin * layers_in_bin + Int(part.layer) }

pub fn parts(bin_count: Size) -> List<Part> {
  claim result.size == bin_count * layers_in_bin and is_in_order(result)
  claim every part: Part { result.has(part) == (part.bin < bin_count) }
  claim every part: Part { result.count(other => other == part) <= 1 }

  var found = List<Part>()
  for bin in 0..bin_count {
    found.push(Part { bin, layer: :top })
    found.push(Part { bin, layer: :middle })
    found.push(Part { bin, layer: :bottom })
  }

  found
}

pub fn unsampled(bin_count: Size, cuts: [Cut]) -> List<Part> {
  claim is_in_order(result)
  claim every part: Part {
    result.has(part) == (part.bin < bin_count and every cut in cuts { cut.part != part })
  }

  parts(bin_count).filter(part => not is_sampled(part, cuts))
}

// One more cut takes its own part off the unsampled list, and no other.
pub proof fn one_cut_shortens_unsampled(bin_count: Size, before: [Cut], after: [Cut], cut: Cut) {
  require after == before + [cut] and cut.part.bin < bin_count
  claim unsampled(bin_count, after).size
    == unsampled(bin_count, before).size - if is_sampled(cut.part, before) { 0 } else { 1 }

  one_cut_samples_one_part(parts(bin_count), before, after, cut)
}

proof fn one_cut_samples_one_part(among: [Part], before: [Cut], after: [Cut], cut: Cut) {
  require after == before + [cut]

  spec newly_sampled = if is_sampled(cut.part, before) {
    0
  } else {
    among.count(other => other == cut.part)
  }

  claim among.count(part => not is_sampled(part, after))
    == among.count(part => not is_sampled(part, before)) - newly_sampled

  if among.size > 0 {
    one_cut_samples_one_part(among[..among.size - 1], before, after, cut)
  }
}

pub fn has_layer_in_reach(bin: Size, out_of_reach: [Part]) -> Bool {
  claim result == any layer: Layer { not out_of_reach.has(Part { bin, layer }) }

  Layer.all.any(layer => not out_of_reach.has(Part { bin, layer }))
}

// Going down and round from the layer that's due, every one before this part's is out of reach.
spec fn skips_only_marks(part: Part, taken: Int, out_of_reach: [Part]) -> Bool {
  due = taken % 3
  every layer: Layer {
    (Int(layer) + 3 - due) % 3 >= (Int(part.layer) + 3 - due) % 3
      or out_of_reach.has(Part { bin: part.bin, layer })
  }
}

// The test treats the lot as one heap, so each bin has to give potatoes in proportion to its
// weight. To save walking, a stop at a bin takes one from each layer. Stops are shared out as seats
// are by the Sainte-Laguë method, which favors neither large bins nor small ones.
pub fn next_in_turn(bins: [Bin], cuts: [Cut], out_of_reach: [Part]) -> Part {
  require any bin in 0..bins.size { has_layer_in_reach(bin, out_of_reach) }
  claim result.bin < bins.size and not out_of_reach.has(result)

  claim skips_only_marks(result, cuts.count(cut => cut.part.bin == result.bin), out_of_reach)

  var taken = List.filled(bins.size, 0)
  for i, cut in cuts {
    invariant every bin in 0..bins.size { taken[bin] == cuts[..i].count(it => it.part.bin == bin) }

    taken[cut.part.bin] += 1
  }

  var chosen: Size? = none, highest = 0.0
  for position, bin in bins {
    invariant match chosen {
      some(best) => best < bins.size and has_layer_in_reach(best, out_of_reach)
      none => every earlier in 0..position { not has_layer_in_reach(earlier, out_of_reach) }
    }

    if not has_layer_in_reach(position, out_of_reach) { continue }
    stops = taken[position] / layers_in_bin
    priority = F64(bin.tonnes.units) / F64(2 * stops + 1)
    if chosen is none or priority > highest { (chosen, highest) = (position, priority) }
  }

  bin = chosen else panic("some bin is in reach")
  layer = going_round(Layer.all[taken[bin] % layers_in_bin])
    .first_where(it => not out_of_reach.has(Part { bin, layer: it }))
  Part { bin, layer: layer else panic("this bin has a layer in reach") }
}

table going_round(due: Layer) -> [Layer; 3] {
  :top    => [:top, :middle, :bottom]
  :middle => [:middle, :bottom, :top]
  :bottom => [:bottom, :top, :middle]
}

// Each part starts at a different spot from its neighbors. A stride of 4 then visits all 9 spots
// before it repeats one.
pub fn next_spot(part: Part, cuts: [Cut]) -> Spot {
  visits = cuts.count(cut => cut.part == part)
  Spot.all[(7 + 2 * part.bin + 5 * Int(part.layer) + 4 * visits) % Spot.all.size]
}
