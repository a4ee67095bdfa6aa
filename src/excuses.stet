// Officers excuse a year, take an excuse back, or decline a request for one.
import calls { Seen }
import time
import server/backend { Staff, Tx, User }
import server/private_rows { Private }
import ../share/units { Year }
import ../share/years { Excuse, Note }
import ./access { OpenPermit }
import ./decisions
import ./history
import ./history { Version }
import ./ledger
import ./on_record
import ./records { SavedExcuse, SavedRequest }
import ./state { State }

export mutation grant(
  staff: Staff,
  edit db: State,
  edit tx: Tx,
  seen: Seen<Version>,
  year: Year,
  excuse: Excuse,
) {
  claim if succeeds { history.is_latest(old db, tx.now, seen.value) }

  opened = decisions.open(:decide, db, User.of_staff(staff), tx, seen)
  save(edit db, edit tx, opened, year, excuse)
}

// This also approves any request for that year.
pub fn save(edit db: State, edit tx: Tx, opened: OpenPermit, year: Year, excuse: Excuse) {
  // These let a proof follow a loop that excuses many permits.
  claim if succeeds { db.excuses.row((opened.id, year)) is not none }
  claim if succeeds { db.requests.row((opened.id, year)) is none }
  claim if succeeds { year <= time.date(tx.now).year }
  claim if succeeds { history.is_signed_since(db, old db, tx) }
  claim if succeeds {
    db.excuses.differs_only_at((old db).excuses, (opened.id, year))
  }

  claim if succeeds {
    db.requests.differs_only_at((old db).requests, (opened.id, year))
  }

  claim if succeeds {
    every key: (Text, Text) {
      key.0 == opened.id or identical(db.history.row(key), (old db).history.row(key))
    }
  }

  claim if succeeds {
    every id: Text {
      db.excuses.count_in(:under(id))
        == (old db).excuses.count_in(:under(id)) + (if id == opened.id { 1 } else { 0 })
    }
  }

  claim if succeeds {
    every id: Text {
      db.history.count_in(:under(id))
        == (old db).history.count_in(:under(id)) + (if id == opened.id { 1 } else { 0 })
    }
  }

  ledger.check_year(opened, year, tx.now)
  if db.excuses.has((opened.id, year)) { fail calls.invalid("{year} is already excused.") }

  row = SavedExcuse { reason: excuse.reason, note: excuse.note }
  db.excuses.put((opened.id, year), Private(opened.id, row))
  db.requests.remove((opened.id, year))
  what = "Excused {year} for {excuse.reason.name}"
  history.record(edit db, edit tx, opened.id, what, note: excuse.note)
}

export mutation revoke(
  staff: Staff,
  edit db: State,
  edit tx: Tx,
  seen: Seen<Version>,
  year: Year,
  note: Note,
) {
  claim if succeeds { history.is_latest(old db, tx.now, seen.value) }

  opened = decisions.open(:decide, db, User.of_staff(staff), tx, seen)
  ledger.check_year(opened, year, tx.now)
  if not db.excuses.has((opened.id, year)) { fail calls.invalid("{year} isn't excused.") }
  decisions.check_reason(note)

  db.excuses.remove((opened.id, year))
  history.record(edit db, edit tx, opened.id, "Took back the excuse for {year}", note: note)
}

export mutation decline(
  staff: Staff,
  edit db: State,
  edit tx: Tx,
  seen: Seen<Version>,
  year: Year,
  note: Note,
) {
  claim if succeeds { history.is_latest(old db, tx.now, seen.value) }

  // The request that was waiting is kept as it was worded, with the reason.
  spec key = (seen.value.permit_id, year)
  claim if succeeds {
    on_record.inside((old db).requests.row(key)) is some(asked)
      and asked.refusal is none
      and on_record.inside(db.requests.row(key)) == SavedRequest { ..asked, refusal: note }
      and not note.is_blank()
  }

  opened = decisions.open(:decide, db, User.of_staff(staff), tx, seen)
  request = ledger.waiting_request(db, opened, year)
  ledger.check_year(opened, year, tx.now)
  decisions.check_reason(note)

  row = SavedRequest {
    reason: request.reason,
    note: request.note,
    refusal: note,
    asked_on: request.asked_on,
  }

  db.requests.put((opened.id, year), Private(opened.id, row))
  history.record(edit db, edit tx, opened.id, "Declined to excuse {year}", note: note)
}
