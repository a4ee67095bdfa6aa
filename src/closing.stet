// A permit that's surrendered or entered by mistake is closed. Its record stays.
import calls { Seen }
import server/backend { Staff, Tx, User }
import ../share/years { Note }
import ./decisions
import ./history
import ./history { Version }
import ./notices
import ./records { Permit }
import ./state { State }

export mutation close(staff: Staff, edit db: State, edit tx: Tx, seen: Seen<Version>, note: Note) {
  claim if succeeds { history.is_latest(old db, tx.now, seen.value) }

  opened = decisions.open(:decide, db, User.of_staff(staff), tx, seen)
  decisions.check_reason(note)

  what = "Closed the permit{notices.remark_on_ending(db, opened)}"
  notices.end(edit db, tx, opened, :closed, note)
  db.permits.put(opened.id, Permit { ..opened.permit, is_closed: true })
  history.record(edit db, edit tx, opened.id, what, note: note)
}

export mutation reopen(staff: Staff, edit db: State, edit tx: Tx, seen: Seen<Version>) {
  claim if succeeds { history.is_latest(old db, tx.now, seen.value) }

  opened = decisions.open(:reopen, db, User.of_staff(staff), tx, seen)

  db.permits.put(opened.id, Permit { ..opened.permit, is_closed: false })
  history.record(edit db, edit tx, opened.id, "Reopened the permit")
}
