// The checks that decisions about a permit share. A decision begins with `open`, makes its own
// checks, and asks for its reason last, so that any other fault is told first.
import calls { Seen }
import server/backend { Tx, User }
import ./access
import ./access { Action, OpenPermit }
import ./history
import ./history { Version }
import ./state { State }

// Opens the permit that the user saw, if they may take this action and it hasn't changed since.
pub fn open(action: Action, db: State, user: User, tx: Tx, seen: Seen<Version>) -> OpenPermit {
  opened = access.open_to(action, db, user, tx, seen.value.permit_id)
  check_seen(db, tx, opened, seen)
  opened
}

pub fn check_seen(db: State, tx: Tx, opened: OpenPermit, seen: Seen<Version>) {
  seen.check_unchanged(history.version_of(db, opened, tx.now))
}

pub fn check_reason(note: Str) {
  if note.is_blank() { fail calls.invalid("Tell the holder why.", field: "note") }
}
