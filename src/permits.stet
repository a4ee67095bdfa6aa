// The list of permits.
import fields
import server/backend { User }
import ../share/units { Volume }
import ./access
import ./access { OpenPermit }
import ./account
import ./state { State }

pub data Summary {
  key id: Text,
  number: Text,
  holder: Text,
  place: Text,
  source: Text,
  volume: Volume,
}

pub Summary is fields.Fields

export query list(user: User, db: State) -> List<Summary> {
  access.open_all(db, user).map(opened => summary(db, opened))
}

fn summary(db: State, opened: OpenPermit) -> Summary {
  permit = opened.permit
  Summary {
    id: opened.id,
    number: permit.number,
    holder: account.name_of(db, permit.holder_id),
    place: permit.place,
    source: permit.source,
    volume: permit.volume,
  }
}
