// Each permit's history, which says who did what to it, and when.
import server/backend { Tx, User }
import server/private_rows { Private }
import ../share/units { Year }
import ./access
import ./access { OpenPermit }
import ./account
import ./ledger
import ./records { SavedEvent }
import ./state { State }

pub data Event { key id: Text, author: Text, at: Moment, what: Text, note: Text }

// A decision names the version that the officer saw. Every change to a permit adds an event, and
// its figures also move when the year turns, so this tells if any of it may be out of date.
pub data Version { permit_id: Text, event_count: Int, year: Year }

pub fn version_of(db: State, opened: OpenPermit, now: Moment) -> Version {
  Version {
    permit_id: opened.id,
    event_count: db.history.count_under(opened.id),
    year: ledger.year_at(now),
  }
}

// Gives the newest first.
export query of_permit(user: User, db: State, permit_id: Text) -> List<Event> {
  opened = access.open(db, user, permit_id)
  db.history.all().under(opened.id).reversed().map(row => {
    SavedEvent { author_id, at, what, note } = opened.read(row.value())
    Event { id: row.key().1, author: account.name_of(db, author_id), at, what, note }
  })
}

// `State.rules` refuses any change to a permit that doesn't call this.
pub fn record(edit db: State, edit tx: Tx, permit_id: Str, what: Str, note: Str = "") {
  event = SavedEvent { author_id: tx.user_id, at: tx.now, what, note }
  db.history.insert((permit_id, tx.new_id()), Private(permit_id, event))
}
