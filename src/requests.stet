// A holder asks for a year to be excused. Asking changes no figure until an officer agrees.
import calls { Seen }
import time
import server/backend { Tx, User }
import server/private_rows { Private }
import ../share/units { Year }
import ../share/years { Excuse }
import ./access
import ./daily_limit
import ./decisions
import ./history
import ./history { Version }
import ./ledger
import ./on_record
import ./records { SavedRequest }
import ./state { State }

// This replaces an earlier request for that year if it was declined.
export mutation ask(
  user: User,
  edit db: State,
  edit tx: Tx,
  permit_id: Text,
  year: Year,
  excuse: Excuse,
) {
  // Asking moves no figure.
  claim identical(db.reports, (old db).reports)
    and identical(db.findings, (old db).findings)
    and identical(db.excuses, (old db).excuses)
    and identical(db.permits, (old db).permits)

  opened = access.open_to(:ask, db, user, tx, permit_id)
  ledger.check_year(opened, year, tx.now)
  record = ledger.record_of(db, opened, year)
  if record.excuse is not none { fail calls.invalid("{year} is already excused.") }
  if record.is_waiting() {
    fail calls.invalid("You've already asked for {year} to be excused.")
  }

  if excuse.note.is_blank() {
    fail calls.invalid("Tell the officers what happened.", field: "note")
  }

  daily_limit.count_change(edit db, tx, opened.id)
  row = SavedRequest { reason: excuse.reason, note: excuse.note, asked_on: time.date(tx.now) }
  spec asked = row
  db.requests.put((opened.id, year), Private(opened.id, row))
  prove on_record.inside(db.requests.row((opened.id, year))) == asked
  what = "Asked for {year} to be excused for {excuse.reason.name}"
  history.record(edit db, edit tx, opened.id, what, note: excuse.note)
}

export mutation withdraw(user: User, edit db: State, edit tx: Tx, seen: Seen<Version>, year: Year) {
  claim if succeeds { history.is_latest(old db, tx.now, seen.value) }

  opened = decisions.open(:ask, db, user, tx, seen)
  _ = ledger.waiting_request(db, opened, year)

  daily_limit.count_change(edit db, tx, opened.id)
  db.requests.remove((opened.id, year))
  history.record(edit db, edit tx, opened.id, "Withdrew the request to excuse {year}")
}
