// A permit that's surrendered or entered by mistake is closed. Its record stays.
import calls { Seen }
import server/backend { Staff, Tx, User }
import ../share/years { Note }
import ./access
import ./history
import ./history { Version }
import ./notices
import ./records { Permit }
import ./state { State }

export mutation close(staff: Staff, edit db: State, edit tx: Tx, seen: Seen<Version>, note: Note) {
  claim if succeeds { history.is_latest(old db, tx.now, seen.value) }

  opened = access.open_to(:decide, db, User.of_staff(staff), tx, seen.value.permit_id)
  seen.check_unchanged(history.version_of(db, opened, tx.now))
  if note.is_blank() { fail calls.invalid("Tell the holder why.", field: "note") }

  what = "Closed the permit{notices.remark_on_ending(db, opened)}"
  notices.end(edit db, tx, opened, :closed, note)
  db.permits.put(opened.id, Permit { ..opened.permit, is_closed: true })
  history.record(edit db, edit tx, opened.id, what, note: note)
}

export mutation reopen(staff: Staff, edit db: State, edit tx: Tx, seen: Seen<Version>) {
  claim if succeeds { history.is_latest(old db, tx.now, seen.value) }

  opened = access.open_to(:reopen, db, User.of_staff(staff), tx, seen.value.permit_id)
  seen.check_unchanged(history.version_of(db, opened, tx.now))

  db.permits.put(opened.id, Permit { ..opened.permit, is_closed: false })
  history.record(edit db, edit tx, opened.id, "Reopened the permit")
}
