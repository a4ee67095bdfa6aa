// The requests that are waiting for an officer.
import server/backend { Now, Staff, User }
import ../share/units { Year }
import ./access
import ./access { OpenPermit }
import ./ledger
import ./permits
import ./permits { Details }
import ./state { State }

pub data Waiting { permit: Details, year: Year }

export query list(staff: Staff, db: State, now: Now) -> List<Waiting> {
  user = User.of_staff(staff)
  waiting_for(db, user).map(((opened, year)) => {
    Waiting { permit: permits.details(db, user, opened, now), year }
  })
}

// The header shows this to everyone, and it's 0 for a holder.
export query count(user: User, db: State) -> Int { waiting_for(db, user).size }

// Leaves out the requests that this user can't answer, such as their own.
fn waiting_for(db: State, user: User) -> List<(OpenPermit, Year)> {
  var found = List<(OpenPermit, Year)>()
  for opened in access.open_all(db, user) {
    if not opened.allows(user, :decide) { continue }
    for (_, year) in db.requests.all().under(opened.id).keys() {
      if ledger.record_of(db, opened, year).is_waiting() { found.push((opened, year)) }
    }
  }

  found
}
