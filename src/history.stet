// Each permit's history, which says who did what to it, and when.
import calls { CallError }
import time
import server/backend { Tx, User }
import server/private_rows { Private }
import ../share/units { Year }
import ./access
import ./access { OpenPermit }
import ./account
import ./ledger
import ./on_record
import ./records { SavedEvent }
import ./state { State }

pub data Event { key id: Text, author: Text, at: Moment, what: Text, note: Text }

// A decision names the version that the officer saw. Every change to a permit adds an event, and
// its figures also move when the year turns, so this tells if any of it may be out of date.
pub data Version { permit_id: Text, event_count: Int, year: Year }

// Each decision claims this of the version that it was sent.
pub spec fn is_latest(db: State, now: Moment, seen: Version) -> Bool {
  seen.event_count == db.history.count_in(:under(seen.permit_id))
    and seen.year == time.date(now).year
}

pub fn version_of(db: State, opened: OpenPermit, now: Moment) -> Version {
  claim result.permit_id == opened.id and is_latest(db, now, result)

  Version {
    permit_id: opened.id,
    event_count: db.history.count_under(opened.id),
    year: ledger.year_at(now),
  }
}

pub spec fn saved_event(db: State, permit_id: Str, id: Str) -> Event? {
  SavedEvent { author_id, at, what, note } = try on_record.inside(db.history.row((permit_id, id)))
  Event { id, author: db.names.row(author_id) else "", at, what, note }
}

// A history only grows, and has no limit, so it's sent this many entries at a time.
const page_size = 100

// The newest is first. `older` asks for the next page, and is none on the last.
pub data Events { events: List<Event>, older: Text? }

spec fn is_before(id: Str, end: Text?) -> Bool { end is none or (end is some(it) and id < it) }

// Gives the entries that are older than the one whose id is `before`, or else the latest ones.
export query of_permit(user: User, db: State, permit_id: Text, before: Text?) -> Events {
  claim succeeds == access.may_see(db, user, permit_id)
  claim succeeds or (fails CallError(refusal) and identical(refusal, access.no_such_permit()))
  claim if succeeds {
    result.events.map(event => event.id).strictly_sorted((a, b) => a > b)
  }

  // No entry is skipped. Each is on this page, unless this one is full and it's left for the next.
  claim if succeeds {
    every id: Text {
      result.events.any(event => event.id == id)
        == (db.history.row((permit_id, id)) is not none
          and is_before(id, before)
          and (result.older is none or not is_before(id, result.older)))
    }
  }

  claim if succeeds { result.events.size <= page_size }
  claim if succeeds and result.older is some(last) {
    result.events.size == page_size
      and result.events[page_size - 1].id == last
      and any id: Text { id < last and db.history.row((permit_id, id)) is not none }
  }

  claim if succeeds {
    every event in result.events { saved_event(db, permit_id, event.id) == event }
  }

  opened = access.open(db, user, permit_id)
  ids = latest_ids(db, opened.id, before, page_size + 1)
  Events {
    events: ids[..min(ids.size, page_size)].map(id => event_of(db, opened, id)),
    older: if ids.size > page_size { ids[page_size - 1] } else { none },
  }
}

fn latest_ids(db: State, permit_id: Str, before: Text?, count: Size) -> List<Text> {
  require count > 0
  claim result.size <= count
  claim result.strictly_sorted((a, b) => a > b)
  claim every id in result {
    db.history.row((permit_id, id)) is not none and is_before(id, before)
  }

  claim every id: Text {
    if db.history.row((permit_id, id)) is not none and is_before(id, before) {
      result.has(id) or (result.size == count and id < result[count - 1])
    }
  }

  all = db.history.all().under(permit_id)
  rest = if before is some(id) { all.before((permit_id, id)) } else { all }
  keys = rest.reversed().limit(count).keys()
  prove every key in keys { key.0 == permit_id }
  prove every i in 1..keys.size { keys[i - 1] > keys[i] }
  prove every i in 1..keys.size { keys[i - 1].1 > keys[i].1 }
  keys.map(key => key.1)
}

fn event_of(db: State, opened: OpenPermit, id: Str) -> Event {
  claim result.id == id and saved_event(db, opened.id, id) == result

  row = db.history.get((opened.id, id)) else panic("only a saved event is asked for")
  SavedEvent { author_id, at, what, note } = opened.read(row)
  Event { id, author: account.name_of(db, author_id), at, what, note }
}

// Each event that's new since `before` has this transaction's author and time.
pub spec fn is_signed_since(db: State, before: State, tx: Tx) -> Bool {
  every key: (Text, Text) {
    identical(db.history.row(key), before.history.row(key))
      or (db.history.row(key)?.owner == key.0
        and on_record.inside(db.history.row(key)) is some(event)
        and event.author_id == tx.user_id
        and event.at == tx.now)
  }
}

// `State.rules` refuses any change to a permit that doesn't call this.
pub fn record(edit db: State, edit tx: Tx, permit_id: Str, what: Str, note: Str = "") {
  claim is_signed_since(db, old db, tx)

  event = SavedEvent { author_id: tx.user_id, at: tx.now, what, note }
  db.history.insert((permit_id, tx.new_id()), Private(permit_id, event))
}
