// Who may see and do what. Queries and mutations get their permits from these functions, and don't
// test the user themselves.
import calls
import server/backend { Staff, Tx, User }
import server/private_rows { Private, Reader }
import ./records { Permit }
import ./roles { Role }
import ./state { State }

// A permit that the user may see. Only `open` makes one, so no query can skip the check.
pub check OpenPermit { pub readonly id: Text, pub readonly permit: Permit, reader: Reader }

// Someone else's permit gets the same answer as one that doesn't exist.
pub fn open(db: State, user: User, id: Str) -> OpenPermit {
  claim succeeds
    == (db.permits.row(id) is some(saved)
      and (saved.holder_id == user.id or user.role >= Role.officer.rank()))
  claim if succeeds { result.id == id and db.permits.row(id) == result.permit }
  claim if succeeds { result.reader.owner == id }

  if db.permits.get(id) is some(permit) and (permit.holder_id == user.id or is_officer(user)) {
    return OpenPermit { id, permit, reader: private_rows.read_as(id) }
  }

  fail calls.not_found("There's no such permit, or it isn't yours.")
}

// Looks inside one of the permit's private rows.
pub fn OpenPermit.read<T: Copy + Owned>(self, row: Private<T>) -> T {
  row.read(@reader) else panic("a row is saved under the permit that owns it")
}

pub fn open_as_holder(db: State, user: User, tx: Tx, id: Str) -> OpenPermit {
  opened = open(db, user, id)
  if opened.permit.holder_id != tx.user_id {
    fail calls.forbidden("Only the permit's holder can do that.")
  }

  opened
}

pub fn OpenPermit.is_held_by(self, user: User) -> Bool { @permit.holder_id == user.id }
pub fn OpenPermit.may_report(self, user: User) -> Bool { @is_held_by(user) }

// Every permit for an officer, and their own for a holder.
pub fn open_all(db: State, user: User) -> List<OpenPermit> {
  ids = if is_officer(user) {
    db.permits.all().keys()
  } else {
    db.permits.all_with_key(it => it.holder, user.id).keys()
  }

  ids.map(id => open(db, user, id))
}

pub fn is_officer(user: User) -> Bool { user.role >= Role.officer.rank() }

// Returns why this person may not enter, change or excuse the permit, or none if they may.
fn refusal_to_decide(user_id: Str, role: Int, permit: Permit) -> Str? {
  claim (result is none) == (role >= Role.officer.rank() and permit.holder_id != user_id)

  if role < Role.officer.rank() { return "Only an officer can do that." }
  if permit.holder_id == user_id {
    return "Another officer has to do that, since the permit is your own."
  }

  none
}

pub fn check_may_decide(tx: Tx, permit: Permit) {
  if refusal_to_decide(tx.user_id, tx.role, permit) is some(reason) { fail calls.forbidden(reason) }
}

pub fn open_to_decide(db: State, staff: Staff, tx: Tx, id: Str) -> OpenPermit {
  opened = open(db, User.of_staff(staff), id)
  check_may_decide(tx, opened.permit)
  opened
}

pub fn OpenPermit.may_decide(self, user: User) -> Bool {
  refusal_to_decide(user.id, user.role, @permit) is none
}
