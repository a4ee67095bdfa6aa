// What people read: the list of permits, and each one in full.
import fields
import server/backend { Now, User }
import ../share/units { Volume }
import ../share/years { Years }
import ./access
import ./access { OpenPermit }
import ./account
import ./ledger
import ./state { State }

pub data Summary {
  key id: Text,
  number: Text,
  holder: Text,
  place: Text,
  source: Text,
  volume: Volume,
}

pub Summary is fields.Fields

pub data Details { summary: Summary, years: Years, may_report: Bool }

export query list(user: User, db: State) -> List<Summary> {
  access.open_all(db, user).map(opened => summary(db, opened))
}

export query one(user: User, db: State, now: Now, id: Text) -> Details {
  opened = access.open(db, user, id)
  Details {
    summary: summary(db, opened),
    years: ledger.years_of(db, opened, now),
    may_report: opened.may_report(user),
  }
}

fn summary(db: State, opened: OpenPermit) -> Summary {
  permit = opened.permit
  Summary {
    id: opened.id,
    number: permit.number,
    holder: account.name_of(db, permit.holder_id),
    place: permit.place,
    source: permit.source,
    volume: permit.volume,
  }
}
