// Suggests the order in which bins should leave the shed.
import ./clusters { Cluster, cluster_in }
import ./cuts { Tally }
import ./inspection { Verdict }
import ./queue { Bin }
import ./shed { Lot, Shed }

// These are in the order that they leave.
pub table Urgency | label: Str {
  now             | "Ship now"
  early           | "Pull early"
  watch           | "Watch"
  hold            | "Hold"
}

// Rot spreads and bruises don't, so only a rot cluster takes a bin out ahead of its lot.
table urgency_of(verdict: Verdict, has_rot_cluster: Bool) -> Urgency {
  :ship      | _     => :now
  _          | true  => :early
  :undecided | false => :watch
  :keep      | false => :hold
}

pub data Shipment {
  lot_id: Int,
  lot_name: Text,
  lot_counts: Tally,
  verdict: Verdict,
  position: Size,
  bin: Bin,
  counts: Tally,
  cluster: Cluster?,
}

pub fn Shipment.urgency(self) -> Urgency { urgency_of(@verdict, @cluster?.trouble == :rot) }

// A rate in parts per million. With at most 500 cuts, different rates never round to the same one.
fn rate(found: Size, counts: Tally) -> Int {
  if counts.total() == 0 { 0 } else { found * 1_000_000 / counts.total() }
}

// At each urgency, the lot with the most rot goes first, and starts with its worst bin. A bin that
// wasn't reached is taken to be like the rest of its lot, and not to be clean.
fn Shipment.rank(self) -> (Int, Int, Int, Int, Int, Int) {
  (lot, bin) = (@lot_counts, if @counts.total() == 0 { @lot_counts } else { @counts })
  (
    Int(@urgency()),
    -rate(lot.rotten, lot),
    -rate(lot.bruised, lot),
    @lot_id,
    -rate(bin.rotten, bin),
    -rate(bin.bruised, bin),
  )
}

// Everything in the shipment is true of this lot, and of the one bin that it names.
spec fn describes(shipment: Shipment, lot: Lot) -> Bool {
  (found, position) = (lot.inspection, shipment.position)
  shipment.lot_id == lot.id
    and shipment.lot_name == lot.name
    and shipment.lot_counts == found.counts()
    and found.verdict() == some(shipment.verdict)
    and position < found.bins.size
    and shipment.bin == found.bins[position]
    and shipment.counts == found.counts_in(position)
    and identical(shipment.cluster, cluster_in(found, position))
}

spec fn times_listed(order: [Shipment], lot_id: Int, position: Int) -> Int {
  order.count(shipment => shipment.lot_id == lot_id and shipment.position == position)
}

spec fn is_finished_bin(lot: Lot, position: Int) -> Bool {
  lot.inspection.verdict() is not none and 0 <= position < lot.inspection.bins.size
}

// A lot has no place in the order until it has a verdict.
fn shipments_of(lot: Lot) -> List<Shipment> {
  claim every shipment in result { describes(shipment, lot) }
  claim every id: Int {
    every position: Size {
      times_listed(result, id, position)
        == if id == lot.id and is_finished_bin(lot, position) { 1 } else { 0 }
    }
  }

  verdict = lot.inspection.verdict() else return []
  List.filled_by(lot.inspection.bins.size, position => Shipment {
    lot_id: lot.id,
    lot_name: lot.name,
    lot_counts: lot.inspection.counts(),
    verdict,
    position,
    bin: lot.inspection.bins[position],
    counts: lot.inspection.counts_in(position),
    cluster: cluster_in(lot.inspection, position),
  })
}

fn in_order(shipments: [Shipment]) -> List<Shipment> {
  claim is_permutation(result, shipments)

  // A bin of a lot that has to ship never waits behind one that doesn't.
  claim every i in 1..result.size {
    if result[i].verdict == :ship { result[i - 1].verdict == :ship }
  }

  shipments.sorted_by(shipment => shipment.rank())
}

pub fn shipping_order(store: Shed) -> List<Shipment> {
  // Every bin of every finished lot is listed once, with its own figures, and nothing else is.
  claim every lot in store.lots {
    every position: Size {
      times_listed(result, lot.id, position) == if is_finished_bin(lot, position) { 1 } else { 0 }
    }
  }

  claim every shipment in result {
    any lot in store.lots { describes(shipment, lot) }
  }

  var gathered = List<Shipment>()
  for done, next in store.lots {
    invariant every i, lot in store.lots {
      every position: Size {
        times_listed(gathered, lot.id, position)
          == if i < done and is_finished_bin(lot, position) { 1 } else { 0 }
      }
    }

    gathered.append(shipments_of(next))
  }

  in_order(gathered)
}
