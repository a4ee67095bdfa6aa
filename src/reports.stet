// Holders report how much water they used.
import calls { Edit }
import server/backend { Tx, User }
import server/private_rows { Private }
import ../share/units { Year }
import ../share/years { Report }
import ./access
import ./ledger
import ./records { SavedReport }
import ./state { State }

// Makes a year's first report, or corrects it. The Edit is of an optional so that two first reports
// can't overwrite each other either.
export mutation save(
  user: User,
  edit db: State,
  edit tx: Tx,
  permit_id: Text,
  year: Year,
  change: Edit<Report?>,
) -> Report? {
  opened = access.open_as_holder(db, user, tx, permit_id)
  ledger.check_year(opened, year, tx.now)
  saved = ledger.record_of(db, opened, year).report
  report = change.over(saved) else fail calls.invalid("Enter how much water was used.")
  db.reports.put((opened.id, year), Private(opened.id, SavedReport {
    used: report.used,
    note: report.note,
  }))

  report
}
