// Who may see and do what. Queries and mutations get their permits from these functions, and don't
// test the user themselves.
import calls
import server/backend { Tx, User }
import server/private_rows { Private, Reader }
import ./records { Permit }
import ./roles { Role }
import ./state { State }

// A permit that the user may see. Only `open` makes one, so no query can skip the check.
pub check OpenPermit { pub readonly id: Text, pub readonly permit: Permit, reader: Reader }

pub spec fn may_see(db: State, user: User, id: Str) -> Bool {
  db.permits.row(id) is some(saved)
    and (saved.holder_id == user.id or user.role >= Role.officer.rank())
}

// Someone else's permit gets the same answer as one that doesn't exist.
pub fn open(db: State, user: User, id: Str) -> OpenPermit {
  claim succeeds == may_see(db, user, id)
  claim if succeeds { result.id == id and db.permits.row(id) == result.permit }
  claim if succeeds { result.reader.owner == id }

  if db.permits.get(id) is some(permit) and (permit.holder_id == user.id or is_officer(user)) {
    return OpenPermit { id, permit, reader: private_rows.read_as(id) }
  }

  fail no_such_permit()
}

pub fn no_such_permit() -> calls.CallError {
  calls.not_found("There's no such permit, or it isn't yours.")
}

// Looks inside one of the permit's private rows.
pub fn OpenPermit.read<T: Copy + Owned>(self, row: Private<T>) -> T {
  row.read(@reader) else panic("a row is saved under the permit that owns it")
}

// `State.rules` looks inside rows with this, so it sees no more than the change's author may.
pub fn read_as_author<T: Copy + Owned>(db: State, tx: Tx, row: Private<T>) -> T? {
  claim (result is not none)
    == (db.permits.row(row.owner)?.holder_id == tx.user_id or tx.role >= Role.officer.rank())

  is_holder = db.permits.get(row.owner)?.holder_id == tx.user_id
  if not is_holder and tx.role < Role.officer.rank() { return none }
  row.read(private_rows.read_as(row.owner))
}

// Every permit for an officer, and their own for a holder.
pub fn open_all(db: State, user: User) -> List<OpenPermit> {
  claim succeeds and result.map(opened => opened.id).strictly_sorted((a, b) => a < b)
  claim succeeds and every id: Text {
    result.any(opened => opened.id == id) == may_see(db, user, id)
  }

  claim succeeds and every opened in result {
    db.permits.row(opened.id) == opened.permit and opened.reader.owner == opened.id
  }

  ids = if is_officer(user) {
    db.permits.all().keys()
  } else {
    db.permits.all_with_key(it => it.holder, user.id).keys()
  }

  ids.map(id => open(db, user, id))
}

pub fn OpenPermit.is_held_by(self, user: User) -> Bool { @permit.holder_id == user.id }

fn is_officer(user: User) -> Bool { user.role >= Role.officer.rank() }

// ## Changing a permit

// To `ask` is to request an excuse or withdraw that.
// To `decide` is to enter, amend or close a permit, to rule on a year's excuse or finding, or
// to serve or end a notice. To `reverse` a reclaim is the one thing that's done to open and closed
// permits alike.
pub type Action = report | ask | answer | decide | reopen | reverse

type Status = open | closed | closed_by_reclaim

fn status_of(permit: Permit) -> Status {
  if permit.closed_by is not none {
    :closed_by_reclaim
  } else if permit.is_closed {
    :closed
  } else {
    :open
  }
}

// Returns why an action isn't allowed, or none if it is. The first row that matches wins.
table refusal(action: Action, is_holder: Bool, is_officer: Bool, status: Status) -> Str? {
  :report or :ask or :answer            | false | _     | _                             => "Only the permit's holder can do that."
  :decide or :reopen or :reverse        | _     | false | _                             => "Only an officer can do that."
  :decide or :reopen or :reverse        | true  | _     | _                             => "Another officer has to do that, since the permit is your own."
  :report or :ask or :answer or :decide | _     | _     | :closed or :closed_by_reclaim => "This permit has been closed."
  :reopen                               | _     | _     | :open                         => "This permit is already open."
  :reopen                               | _     | _     | :closed_by_reclaim            => "A reclaim closed this permit, so only reversing that reopens it."
  _                                     | _     | _     | _                             => none
}

// The page asks this, so that it offers only what the server would allow.
pub fn OpenPermit.allows(self, user: User, action: Action) -> Bool {
  refusal(action, @is_held_by(user), is_officer(user), status_of(@permit)) is none
}

// This goes by `tx`, as `State.rules` does, so that a proof can tell that they mean the same
// person.
pub fn permit_action(tx: Tx, action: Action, permit: Permit) {
  (is_holder, has_rank) = (permit.holder_id == tx.user_id, tx.role >= Role.officer.rank())
  if refusal(action, is_holder, has_rank, status_of(permit)) is some(reason) {
    fail calls.forbidden(reason)
  }
}

pub fn open_to(action: Action, db: State, user: User, tx: Tx, id: Str) -> OpenPermit {
  opened = open(db, user, id)
  permit_action(tx, action, opened.permit)
  opened
}
