// Suggests the order in which bins should leave the shed.
import ./clusters { Cluster, cluster_in }
import ./cuts { Tally }
import ./inspection { Verdict }
import ./queue { Bin }
import ./shed { Lot }

// These are in the order that they leave.
pub table Urgency | label: Str {
  now             | "Ship now"
  early           | "Pull early"
  watch           | "Watch"
  hold            | "Hold"
}

// Rot spreads and bruises don't, so only a rot cluster takes a bin out ahead of its lot.
table urgency_of(verdict: Verdict, has_rot_cluster: Bool) -> Urgency {
  :ship      | _     => :now
  _          | true  => :early
  :undecided | false => :watch
  :keep      | false => :hold
}

pub data Shipment {
  lot_id: Int,
  lot_name: Text,
  lot_counts: Tally,
  verdict: Verdict,
  bin: Bin,
  counts: Tally,
  cluster: Cluster?,
}

pub fn Shipment.urgency(self) -> Urgency { urgency_of(@verdict, @cluster?.trouble == :rot) }

// A rate in parts per million. With at most 500 cuts, different rates never round to the same one.
fn rate(found: Size, counts: Tally) -> Int {
  if counts.total() == 0 { 0 } else { found * 1_000_000 / counts.total() }
}

// At each urgency, the lot with the most rot goes first, and starts with its worst bin. A bin that
// wasn't reached is taken to be like the rest of its lot, and not to be clean.
fn Shipment.rank(self) -> (Int, Int, Int, Int, Int, Int) {
  (lot, bin) = (@lot_counts, if @counts.total() == 0 { @lot_counts } else { @counts })
  (
    Int(@urgency()),
    -rate(lot.rotten, lot),
    -rate(lot.bruised, lot),
    @lot_id,
    -rate(bin.rotten, bin),
    -rate(bin.bruised, bin),
  )
}

// A lot has no place in the order until it has a verdict.
fn shipments_of(lot: Lot) -> List<Shipment> {
  verdict = lot.inspection.verdict() else return []
  List.filled_by(lot.inspection.bins.size, position => Shipment {
    lot_id: lot.id,
    lot_name: lot.name,
    lot_counts: lot.inspection.counts(),
    verdict,
    bin: lot.inspection.bins[position],
    counts: lot.inspection.counts_in(position),
    cluster: cluster_in(lot.inspection, position),
  })
}

fn in_order(shipments: [Shipment]) -> List<Shipment> {
  claim is_permutation(result, shipments)

  // A bin of a lot that has to ship never waits behind one that doesn't.
  claim every i in 1..result.size {
    if result[i].verdict == :ship { result[i - 1].verdict == :ship }
  }

  shipments.sorted_by(shipment => shipment.rank())
}

pub fn shipping_order(lots: [Lot]) -> List<Shipment> { in_order(lots.flat_map(shipments_of)) }
