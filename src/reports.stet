// Holders report how much water they used.
import calls { Edit }
import server/backend { Tx, User }
import server/private_rows { Private }
import ../share/units { Year }
import ../share/volumes { acre_feet, figure }
import ../share/years { Report }
import ./access
import ./daily_limit
import ./history
import ./ledger
import ./on_record
import ./records { SavedReport }
import ./state { State }

// Makes a year's first report, or corrects it. The Edit is of an optional so that two first reports
// can't overwrite each other either.
export mutation save(
  user: User,
  edit db: State,
  edit tx: Tx,
  permit_id: Text,
  year: Year,
  change: Edit<Report?>,
) -> Report? {
  // What's saved is what was typed, and only over the report that the holder saw.
  claim if succeeds {
    change.over(on_record.record(old db, permit_id, year).report) == result
  }

  // The year then has the report that's returned, and no other year or permit is touched.
  claim if succeeds {
    result is not none and on_record.record(db, permit_id, year).report == result
  }

  claim if succeeds {
    every key: (Text, Int) {
      key == (permit_id, year) or identical(db.reports.row(key), (old db).reports.row(key))
    }
  }

  claim identical(db.permits, (old db).permits) and identical(db.excuses, (old db).excuses)
  claim identical(db.findings, (old db).findings)

  opened = access.open_to(:report, db, user, tx, permit_id)
  ledger.check_year(opened, year, tx.now)
  saved = ledger.record_of(db, opened, year).report
  report = change.over(saved) else fail calls.invalid("Enter how much water was used.")
  if report == saved { return report }

  daily_limit.count_change(edit db, tx, opened.id)
  row = SavedReport { used: report.used, note: report.note }
  db.reports.put((opened.id, year), Private(opened.id, row))
  history.record(edit db, edit tx, opened.id, describe(year, saved, report), note: report.note)
  report
}

fn describe(year: Year, earlier: Report?, report: Report) -> Text {
  was = earlier?.used else return "Reported {acre_feet(report.used)} for {year}"
  if was == report.used { return "Changed the note on the report for {year}" }
  "Changed the report for {year} from {figure(was)} to {acre_feet(report.used)}"
}
