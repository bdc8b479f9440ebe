import csv
import ./shed { Lot }

// Returns a lot's cuts as a CSV file. Excel needs the byte-order mark to read accents correctly.
pub fn record_sheet(lot: Lot) -> Text {
  var sheet = csv.Writer.for_people(',', [:words, :general, :words])
  sheet.write_row(["Lot", "Potato", "Bin", "Layer", "Spot", "Finding"])
  for i, cut in lot.inspection.cuts {
    bin = lot.inspection.bins[cut.part.bin]
    sheet.write_row([
      lot.name,
      "{i + 1}",
      bin.name,
      cut.part.layer.name,
      cut.spot.words,
      cut.finding.name,
    ])
  }

  "\u{feff}{sheet.take_text()}"
}
