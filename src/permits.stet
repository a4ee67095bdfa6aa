// What people read: the list of permits, and each one in full.
import fields
import server/backend { Now, User }
import ../share/lapse { Standing, Status }
import ../share/units { Volume, Year }
import ../share/years { Years }
import ./access
import ./access { OpenPermit }
import ./account
import ./history
import ./history { Version }
import ./ledger
import ./register { Terms }
import ./state { State }

pub data Summary {
  key id: Text,
  number: Text,
  holder: Text,
  place: Text,
  source: Text,
  volume: Volume,
  is_closed: Bool,
  is_own: Bool,
  year: Year,    // This year, by the server's clock.
  used: Volume,  // What has been reported for it so far.
  standing: Standing,
  status: Status,
  unreported: List<Year>,
  lacks_reports: Bool,
}

pub Summary is fields.Fields

pub data Details {
  summary: Summary,
  terms: Terms,
  years: Years,
  version: Version,
  may_report: Bool,
  may_ask: Bool,
  may_decide: Bool,
  may_reopen: Bool,
}

export query list(user: User, db: State, now: Now) -> List<Summary> {
  access.open_all(db, user)
    .map(opened => { summary(db, user, opened, ledger.years_of(db, opened, now)) })
}

export query one(user: User, db: State, now: Now, id: Text) -> Details {
  details(db, user, access.open(db, user, id), now)
}

pub fn details(db: State, user: User, opened: OpenPermit, now: Moment) -> Details {
  years = ledger.years_of(db, opened, now)
  Details {
    summary: summary(db, user, opened, years),
    terms: Terms.of_permit(opened.permit),
    years,
    version: history.version_of(db, opened, now),
    may_report: opened.allows(user, :report),
    may_ask: opened.allows(user, :ask),
    may_decide: opened.allows(user, :decide),
    may_reopen: opened.allows(user, :reopen),
  }
}

fn summary(db: State, user: User, opened: OpenPermit, years: Years) -> Summary {
  permit = opened.permit
  (standing, unreported) = (years.standing(permit.volume), years.unreported())
  Summary {
    id: opened.id,
    number: permit.number,
    holder: account.name_of(db, permit.holder_id),
    place: permit.place,
    source: permit.source,
    volume: permit.volume,
    is_closed: permit.is_closed,
    is_own: opened.is_held_by(user),
    year: years.current.year,
    used: years.current.used(),
    standing,
    status: standing.status(),
    unreported,
    lacks_reports: not unreported.is_empty(),
  }
}
