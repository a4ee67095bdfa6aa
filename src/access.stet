// Who may see and do what. Queries and mutations get their permits from these functions, and don't
// test the user themselves.
import calls
import server/backend { User }
import ./records { Permit }
import ./roles { Role }
import ./state { State }

// A permit that the user may see. Only `open` makes one, so no query can skip the check.
pub check OpenPermit { pub readonly id: Text, pub readonly permit: Permit }

// Someone else's permit gets the same answer as one that doesn't exist.
pub fn open(db: State, user: User, id: Str) -> OpenPermit {
  claim succeeds
    == (db.permits.row(id) is some(saved)
      and (saved.holder_id == user.id or user.role >= Role.officer.rank()))
  claim if succeeds { result.id == id and db.permits.row(id) == result.permit }

  if db.permits.get(id) is some(permit) and (permit.holder_id == user.id or is_officer(user)) {
    return OpenPermit { id, permit }
  }

  fail calls.not_found("There's no such permit, or it isn't yours.")
}

// Every permit for an officer, and their own for a holder.
pub fn open_all(db: State, user: User) -> List<OpenPermit> {
  ids = if is_officer(user) {
    db.permits.all().keys()
  } else {
    db.permits.all_with_key(it => it.holder, user.id).keys()
  }

  ids.map(id => open(db, user, id))
}

pub fn is_officer(user: User) -> Bool { user.role >= Role.officer.rank() }
