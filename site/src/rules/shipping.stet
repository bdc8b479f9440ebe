// Suggests the order in which bins should leave the shed.
import ./clusters { Cluster, cluster_in }
import ./cuts { Tally }
import ./inspection { Verdict }
import ./plan { max_limit }
import ./queue { Bin }
import ./shed { Lot, Shed }

// These are in the order that they leave.
pub table Urgency | label: Str {
  now             | "Ship now"
  early           | "Pull early"
  watch           | "Watch"
  hold            | "Hold"
}

// Rot spreads and bruises don't, so only a rot cluster takes a bin out ahead of its lot.
table urgency_of(verdict: Verdict, has_rot_cluster: Bool) -> Urgency {
  :ship      | _     => :now
  _          | true  => :early
  :undecided | false => :watch
  :keep      | false => :hold
}

pub data Shipment {
  lot_id: Int,
  lot_name: Text,
  lot_counts: Tally,
  verdict: Verdict,
  position: Size,
  bin: Bin,
  counts: Tally,
  cluster: Cluster?,
}

pub fn Shipment.urgency(self) -> Urgency {
  spec has_rot_cluster = @cluster is some(found) and found.trouble == :rot
  claim (result == :now) == (@verdict == :ship)
  claim (result == :early) == (@verdict != :ship and has_rot_cluster)

  // She's never told to hold a bin whose lot wasn't cleared, or where rot has gathered.
  claim (result == :hold) == (@verdict == :keep and not has_rot_cluster)

  urgency_of(@verdict, @cluster?.trouble == :rot)
}

// A rate in parts per million.
fn rate(found: Size, counts: Tally) -> Int {
  if counts.total() == 0 { 0 } else { found * 1_000_000 / counts.total() }
}

// With at most 500 cuts, different rates never round to the same one.
proof fn rates_compare_exactly(found: Size, counts: Tally, other_found: Size, other: Tally) {
  require 0 < counts.total() <= max_limit and 0 < other.total() <= max_limit

  spec lead = found * other.total() - other_found * counts.total()
  claim if lead > 0 { rate(found, counts) > rate(other_found, other) }
  claim if lead == 0 { rate(found, counts) == rate(other_found, other) }

  (size, other_size) = (counts.total(), other.total())
  (ours, theirs) = (rate(found, counts), rate(other_found, other))
  (lost, other_lost) =
    (found * 1_000_000 - ours * size, other_found * 1_000_000 - theirs * other_size)
  prove 0 <= lost * other_size < size * other_size
  prove 0 <= other_lost * size < size * other_size <= max_limit * max_limit

  // A lead of one is worth a million, and rounding loses less than 500 × 500.
  prove (ours - theirs) * (size * other_size)
    == lead * 1_000_000 - lost * other_size + other_lost * size
}

// At each urgency, the lot with the most rot goes first, and starts with its worst bin.
fn Shipment.rank(self) -> (Int, Int, Int, Int, Int, Int) {
  (in_lot, in_bin) = (@lot_counts, @counts)
  (
    Int(@urgency()),
    -rate(in_lot.rotten, in_lot),
    -rate(in_lot.bruised, in_lot),
    @lot_id,
    -rate(in_bin.rotten, in_bin),
    -rate(in_bin.bruised, in_bin),
  )
}

// Everything in the shipment is true of this lot, and of the one bin that it names.
spec fn describes(shipment: Shipment, lot: Lot) -> Bool {
  found = lot.inspection else return false
  position = shipment.position
  shipment.lot_id == lot.id
    and shipment.lot_name == lot.name
    and shipment.lot_counts == found.counts()
    and found.verdict() == some(shipment.verdict)
    and position < found.bins.size
    and shipment.bin == found.bins[position]
    and shipment.counts == found.counts_in(position)
    and identical(shipment.cluster, cluster_in(found, position))
}

spec fn times_listed(order: [Shipment], lot_id: Int, position: Int) -> Int {
  order.count(shipment => shipment.lot_id == lot_id and shipment.position == position)
}

spec fn is_finished_bin(lot: Lot, position: Int) -> Bool {
  lot.inspection is some(found) and found.verdict() is not none and 0 <= position < found.bins.size
}

// A lot has no place in the order unless its current inspection has a verdict.
fn shipments_of(lot: Lot) -> List<Shipment> {
  claim every shipment in result { describes(shipment, lot) and shipment.counts.total() > 0 }
  claim every id: Int {
    every position: Size {
      times_listed(result, id, position)
        == if id == lot.id and is_finished_bin(lot, position) { 1 } else { 0 }
    }
  }

  current = lot.inspection else return []
  verdict = current.verdict() else return []
  List.filled_by(current.bins.size, position => Shipment {
    lot_id: lot.id,
    lot_name: lot.name,
    lot_counts: current.counts(),
    verdict,
    position,
    bin: current.bins[position],
    counts: current.counts_in(position),
    cluster: cluster_in(current, position),
  })
}

spec fn turn(shipment: Shipment) -> Int {
  match shipment.urgency() {
    :now => 1
    :early => 2
    :watch => 3
    :hold => 4
  }
}

// It has a higher rate of rot, or the same rate and a higher one of bruising.
spec fn is_worse(counts: Tally, other: Tally) -> Bool {
  rot_lead = counts.rotten * other.total() - other.rotten * counts.total()
  bruise_lead = counts.bruised * other.total() - other.bruised * counts.total()
  rot_lead > 0 or (rot_lead == 0 and bruise_lead > 0)
}

proof fn worse_rates_higher(a: Tally, b: Tally) {
  require a.total() <= max_limit and b.total() <= max_limit
  claim if is_worse(a, b) {
    a.total() > 0
      and b.total() > 0
      and (rate(a.rotten, a), rate(a.bruised, a)) > (rate(b.rotten, b), rate(b.bruised, b))
  }

  if is_worse(a, b) {
    rates_compare_exactly(a.rotten, a, b.rotten, b)
    rates_compare_exactly(a.bruised, a, b.bruised, b)
  }
}

// The order that the README promises, in exact fractions.
spec fn must_leave_before(a: Shipment, b: Shipment) -> Bool {
  if turn(a) != turn(b) { return turn(a) < turn(b) }
  is_same_lot = a.lot_id == b.lot_id and a.lot_counts == b.lot_counts
  if is_same_lot { is_worse(a.counts, b.counts) } else { is_worse(a.lot_counts, b.lot_counts) }
}

spec fn is_in_order(order: [Shipment]) -> Bool {
  every later in 0..order.size {
    every earlier in 0..later { not must_leave_before(order[later], order[earlier]) }
  }
}

spec fn is_within_limit(shipment: Shipment) -> Bool {
  shipment.lot_counts.total() <= max_limit and shipment.counts.total() <= max_limit
}

proof fn rank_keeps_the_promise(a: Shipment, b: Shipment) {
  require is_within_limit(a) and is_within_limit(b)
  claim if must_leave_before(a, b) { a.rank() < b.rank() }

  worse_rates_higher(a.lot_counts, b.lot_counts)
  worse_rates_higher(a.counts, b.counts)
}

fn in_order(shipments: [Shipment]) -> List<Shipment> {
  proved require shipments.all(is_within_limit)
  claim is_permutation(result, shipments)
  claim is_in_order(result)

  // A bin of a lot that has to ship never waits behind one that doesn't.
  claim every i in 1..result.size {
    if result[i].verdict == :ship { result[i - 1].verdict == :ship }
  }

  order = shipments.sorted_by(shipment => shipment.rank())
  prove every a in order {
    every b in order { not must_leave_before(a, b) or a.rank() < b.rank() }
  } by {
    rank_keeps_the_promise(a, b)
  }

  order
}

// Every bin of every finished lot is listed once, with its own figures, and nothing else is.
spec fn lists_each_bin_once(order: [Shipment], lots: [Lot]) -> Bool {
  (every lot in lots {
    every position: Size {
      times_listed(order, lot.id, position) == if is_finished_bin(lot, position) { 1 } else { 0 }
    }
  })
    and every shipment in order {
      any lot in lots { describes(shipment, lot) }
    }
}

fn gather(store: Shed) -> List<Shipment> {
  claim lists_each_bin_once(result, store.lots)
  claim result.all(is_within_limit)
  claim every shipment in result { shipment.counts.total() > 0 }

  var gathered = List<Shipment>()
  for done, next in store.lots {
    invariant every i, lot in store.lots {
      every position: Size {
        times_listed(gathered, lot.id, position)
          == if i < done and is_finished_bin(lot, position) { 1 } else { 0 }
      }
    }

    gathered.append(shipments_of(next))
  }

  gathered
}

pub fn shipping_order(store: Shed) -> List<Shipment> {
  claim lists_each_bin_once(result, store.lots)
  claim is_in_order(result)

  // She's never told what to do with a bin that nobody has looked in.
  claim every shipment in result { shipment.counts.total() > 0 }

  in_order(gather(store))
}
