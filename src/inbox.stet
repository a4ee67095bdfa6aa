// The requests that are waiting for an officer.
import server/backend { Now, Staff, User }
import ../share/lapse { Preview }
import ../share/units { AcreFeet, Volume, Year }
import ../share/years { Request }
import ./access
import ./access { OpenPermit }
import ./account
import ./history
import ./history { Version }
import ./ledger
import ./state { State }

// This leaves out the permit's other years, since each of them may have a request too.
pub data Waiting {
  version: Version,
  number: Text,
  place: Text,
  holder: Text,
  source: Text,
  volume: Volume,  // Today's, which may not be what it was in `year`.
  reclaimed: AcreFeet,
  year: Year,
  request: Request,
  used: Volume?,
  preview: Preview,
}

export query list(staff: Staff, db: State, now: Now) -> List<Waiting> {
  answerable(db, User.of_staff(staff))
    .filter(opened => count_on(db, opened) > 0)
    .flat_map(opened => waiting_on(db, opened, now))
}

// The header shows this to everyone, and it's 0 for a holder.
export query count(user: User, db: State) -> Int {
  answerable(db, user).sum(opened => count_on(db, opened))
}

// Leaves out the permits whose requests this user can't answer, such as their own.
fn answerable(db: State, user: User) -> List<OpenPermit> {
  access.open_all(db, user).filter(opened => opened.allows(user, :decide))
}

fn count_on(db: State, opened: OpenPermit) -> Int {
  keys = db.requests.all().under(opened.id).keys()
  keys.count(((_, year)) => ledger.record_of(db, opened, year).is_waiting())
}

fn waiting_on(db: State, opened: OpenPermit, now: Moment) -> List<Waiting> {
  (permit, years) = (opened.permit, ledger.years_of(db, opened, now))
  years.all().filter(record => record.is_waiting()).map(record => Waiting {
    version: history.version_of(db, opened, now),
    number: permit.number,
    place: permit.place,
    holder: account.name_of(db, permit.holder_id),
    source: permit.source,
    volume: permit.volume,
    reclaimed: permit.reclaimed,
    year: record.year,
    request: record.request else panic("a year that's waiting has a request"),
    used: record.total(),
    preview: years.preview(permit.volume, record.year, is_excused: true),
  })
}
