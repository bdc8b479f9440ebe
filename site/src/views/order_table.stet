import fields
import extra/data_table
import ../rules/cuts { Tally }
import ../rules/shipping { Shipment, Urgency }
import ./words

pub data Line {
  place: Int,
  bin: Text,
  lot: Text,
  urgency: Urgency,
  weight: Text,
  found: Text,
  why: Text,
}

pub Line is fields.Fields

// The order is the point of this table, so it can't be sorted into another.
live columns = [
  data_table.column("bin", "Bin", sortable: false, cell_class: "wrap"),
  data_table.column("urgency", "When", sortable: false, cell_class: "card-top"),
  data_table.column("lot", "Lot", sortable: false, cell_class: "wrap"),
  data_table.column("weight", "Weight", sortable: false, numeric: true),
  data_table.column("found", "Found", sortable: false, cell_class: "wrap"),
  data_table.column("why", "Why", sortable: false, cell_class: "wrap"),
]

fn found_in(counts: Tally) -> Text {
  var trouble = List<Text>()
  if counts.rotten > 0 { trouble.push("{counts.rotten} rotten") }
  if counts.bruised > 0 { trouble.push("{counts.bruised} bruised") }
  if trouble.is_empty() { trouble.push("{counts.sound} sound") }
  "{trouble.join(", ")} of {counts.total()}"
}

fn why(shipment: Shipment) -> Text {
  of_lot = match shipment.verdict {
    :ship => "Too much rot in the lot"
    :undecided => "Lot not cleared"
    :keep => "Lot cleared"
  }

  cluster = shipment.cluster else return of_lot
  "{of_lot}; {cluster.trouble.label.lower_ascii()} here"
}

fn line_for(shipment: Shipment, place: Int) -> Line {
  Line {
    place,
    bin: shipment.bin.name,
    lot: shipment.lot_name,
    urgency: shipment.urgency(),
    weight: words.weight(shipment.bin.tonnes),
    found: found_in(shipment.counts),
    why: why(shipment),
  }
}

pub view OrderTable(order: [Shipment]) {
  live lines = List.filled_by(order.size, i => line_for(order[i], i + 1))
  live table = data_table.table(@lines, line => "{line.place}", @columns, is_paged: false)

  <section class="panel order">
    <hgroup>
      <h2>"Suggested shipping order"</h2>
      <p class="note">
        "At each urgency, the lot with the most rot goes first, starting with its worst bin."
      </p>
    </hgroup>
    <data_table.Table table={@table} label="Shipping order">
      view cell(line, field) {
        match field {
          "bin" => <strong>"{line.place}. {line.bin}"</strong>
          "urgency" => <span class="tag tone-{line.urgency.name}">{line.urgency.label}</span>
          else => "{@table.cell_text(line, field)}"
        }
      }
    </data_table.Table>
  </section>
}
