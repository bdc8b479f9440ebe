import csv
import ./shed { Lot }

// Returns a lot's cuts as a CSV file. Excel needs the byte-order mark to read accents correctly.
pub fn record_sheet(lot: Lot) -> Text {
  var sheet = csv.Writer.for_people(',', [:words, :general, :words])
  sheet.write_row(["Lot", "Potato", "Bin", "Layer", "Spot", "Finding", "Inspection", "Date"])
  for earlier, inspection in lot.inspections() {
    date = if inspection.date is some(day) { "{day}" } else { "" }
    for i, cut in inspection.cuts {
      sheet.write_row([
        lot.name,
        "{i + 1}",
        inspection.bins[cut.part.bin].name,
        cut.part.layer.name,
        cut.spot.words,
        cut.finding.name,
        "{earlier + 1}",
        date,
      ])
    }
  }

  "\u{feff}{sheet.take_text()}"
}
