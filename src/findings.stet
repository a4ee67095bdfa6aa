// An officer finds how much was really used in a year that has ended. That counts in place of the
// holder's report, which stays as it is.
import calls { Seen }
import server/backend { Staff, Tx, User }
import server/private_rows { Private }
import ../share/units { Year }
import ../share/volumes { acre_feet, figure }
import ../share/years { Finding, Note }
import ./decisions
import ./history
import ./history { Version }
import ./ledger
import ./on_record
import ./records { SavedFinding }
import ./state { State }

// Makes a year's finding, or changes it.
export mutation save(
  staff: Staff,
  edit db: State,
  edit tx: Tx,
  seen: Seen<Version>,
  year: Year,
  finding: Finding,
) {
  claim if succeeds { history.is_latest(old db, tx.now, seen.value) }
  claim if succeeds {
    on_record.record(db, seen.value.permit_id, year).finding == finding
      and not finding.note.is_blank()
  }

  claim if succeeds {
    db.findings.differs_only_at((old db).findings, (seen.value.permit_id, year))
  }

  claim identical(db.reports, (old db).reports)
  claim if succeeds { history.is_signed_since(db, old db, tx) }

  opened = decisions.open(:decide, db, User.of_staff(staff), tx, seen)
  ledger.check_year(opened, year, tx.now)
  if year == ledger.year_at(tx.now) { fail calls.invalid("{year} hasn't ended yet.") }
  decisions.check_reason(finding.note)
  saved = ledger.record_of(db, opened, year).finding
  if saved == finding { return }

  row = SavedFinding { used: finding.used, note: finding.note }
  db.findings.put((opened.id, year), Private(opened.id, row))
  history.record(edit db, edit tx, opened.id, describe(year, saved, finding), note: finding.note)
}

fn describe(year: Year, earlier: Finding?, finding: Finding) -> Text {
  was = earlier?.used else return "Entered a finding of {acre_feet(finding.used)} for {year}"
  if was == finding.used { return "Changed the reason for the finding for {year}" }
  "Changed the finding for {year} from {figure(was)} to {acre_feet(finding.used)}"
}

export mutation withdraw(
  staff: Staff,
  edit db: State,
  edit tx: Tx,
  seen: Seen<Version>,
  year: Year,
  note: Note,
) {
  claim if succeeds { history.is_latest(old db, tx.now, seen.value) }
  claim if succeeds {
    db.findings.row((seen.value.permit_id, year)) is none and not note.is_blank()
  }

  claim if succeeds {
    db.findings.differs_only_at((old db).findings, (seen.value.permit_id, year))
  }

  claim identical(db.reports, (old db).reports)

  opened = decisions.open(:decide, db, User.of_staff(staff), tx, seen)
  ledger.check_year(opened, year, tx.now)
  if not db.findings.has((opened.id, year)) { fail calls.invalid("{year} has no finding.") }
  decisions.check_reason(note)

  db.findings.remove((opened.id, year))
  history.record(edit db, edit tx, opened.id, "Withdrew the finding for {year}", note: note)
}
