// The register as a spreadsheet.
import csv
import ../../src/permits { Summary }

// Volumes are plain numbers, so that a spreadsheet can add them up.
pub fn sheet_of(summaries: [Summary]) -> Text {
  var sheet = csv.Writer.for_people(',', [:words, :words, :words, :words])
  sheet.write_row([
    "Permit", "Place of use", "Holder", "Source", "Volume", "Safe", "Lapsing", "At risk",
    "Used this year", "Still needed this year", "Years with no report", "Reclaimed",
  ])

  for summary in summaries { sheet.write_row(cells_of(summary)) }

  // Excel needs this mark to read letters that aren't ASCII.
  "\u{feff}{sheet.take_text()}"
}

fn cells_of(summary: Summary) -> List<Text> {
  standing = summary.standing
  [
    summary.number,
    summary.place,
    summary.holder,
    summary.source,
    "{summary.volume}",
    "{standing.safe}",
    "{standing.lapsing}",
    "{standing.at_risk}",
    "{summary.used}",
    standing.still_needed.map(needed => "{needed}") else "excused",
    summary.unreported.map(year => "{year}").join(" "),
    "{summary.reclaimed}",
  ]
}
