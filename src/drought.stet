// A drought hits a whole river, so an officer can excuse a year for many permits at once.
import calls { Seen }
import fields
import time
import server/backend { Now, Staff, Tx, User }
import ../share/lapse { Preview }
import ../share/units { Volume, Year }
import ../share/years { Excuse, Note }
import ./access
import ./access { OpenPermit }
import ./account
import ./excuses
import ./history
import ./history { Version }
import ./ledger
import ./on_record
import ./state { State }

// A permit whose year could be excused, with what that would change.
pub data Candidate {
  version: Version,
  number: Text,
  place: Text,
  holder: Text,
  source: Text,
  used: Volume?,
  preview: Preview,
}

pub Candidate is fields.Fields

pub data Candidates { year: Year, this_year: Year, permits: List<Candidate> }

// The row has the figures of the permit that it names.
pub spec fn is_true_to_record(db: State, now: Moment, year: Year, row: Candidate) -> Bool {
  id = row.version.permit_id
  permit = db.permits.row(id) else return false
  row.number == permit.number
    and row.used == on_record.total_in(db, id, year)
    and row.preview.before == on_record.standing(db, id, permit, now)
    and row.preview.after == on_record.standing_if_excused(db, id, permit, now, year)
    and row.preview.setback == on_record.setback_if_excused(db, id, permit, now, year)
}

// Without a year, this is for the current one.
export query candidates(staff: Staff, db: State, now: Now, year: Year?) -> Candidates {
  claim succeeds and every row in result.permits { is_true_to_record(db, now, result.year, row) }

  (user, this_year) = (User.of_staff(staff), ledger.year_at(now))
  chosen = year else this_year
  permits = access.open_all(db, user)
    .filter(opened => opened.allows(user, :decide))
    .filter_map(opened => candidate(db, opened, chosen, now))
  Candidates { year: chosen, this_year, permits }
}

fn candidate(db: State, opened: OpenPermit, year: Year, now: Moment) -> Candidate? {
  claim if result is some(row) and db.permits.row(opened.id) == opened.permit {
    is_true_to_record(db, now, year, row)
  }

  (permit, years) = (opened.permit, ledger.years_of(db, opened, now))
  record = try years.find(year)
  if record.excuse is not none { return none }
  prove years.past.map(it => it.of_use())
    == on_record.uses_before(db, opened.id, permit, years.current.year)
  prove years.past.map(it => it.of_use_if(year, true))
    == on_record.uses_before(db, opened.id, permit, years.current.year)
      .map(use => on_record.excused_in(year, use))
  Candidate {
    version: history.version_of(db, opened, now),
    number: permit.number,
    place: permit.place,
    holder: account.name_of(db, permit.holder_id),
    source: permit.source,
    used: record.total(),
    preview: years.preview(permit.volume, year, is_excused: true),
  }
}

// If any of the permits is refused, none is excused.
export mutation declare(
  staff: Staff,
  edit db: State,
  edit tx: Tx,
  seen: Seen<List<Version>>,
  year: Year,
  note: Note,
) {
  claim if succeeds {
    every version in seen.value { history.is_latest(old db, tx.now, version) }
  }

  // It excuses that year for just those permits.
  claim if succeeds {
    every key: (Text, Int) {
      (db.excuses.row(key) is not none)
        == ((old db).excuses.row(key) is not none
          or (key.1 == year and seen.value.any(it => it.permit_id == key.0)))
    }
  }

  claim identical(db.permits, (old db).permits) and identical(db.reports, (old db).reports)
  claim identical(db.findings, (old db).findings)

  user = User.of_staff(staff)
  latest = seen.value.map(it => history.version_of(db, access.open(db, user, it.permit_id), tx.now))
  prove every version in latest { history.is_latest(db, tx.now, version) }
  seen.check_unchanged(latest)
  spec start = db
  for done, version in seen.value {
    invariant every key: (Text, Int) {
      (db.excuses.row(key) is not none)
        == (start.excuses.row(key) is not none
          or (key.1 == year and seen.value[..done].any(it => it.permit_id == key.0)))
    }

    // No year that hasn't begun is touched.
    invariant every key: (Text, Int) {
      key.1 <= time.date(tx.now).year
        or (identical(db.excuses.row(key), start.excuses.row(key))
          and identical(db.requests.row(key), start.requests.row(key)))
    }

    // Nor is any permit of the officer's own.
    invariant every key: (Text, Int) {
      start.permits.row(key.0)?.holder_id != tx.user_id
        or (identical(db.excuses.row(key), start.excuses.row(key))
          and identical(db.requests.row(key), start.requests.row(key)))
    }

    invariant every key: (Text, Text) {
      start.permits.row(key.0)?.holder_id != tx.user_id
        or identical(db.history.row(key), start.history.row(key))
    }

    // A request is only ever removed.
    invariant every key: (Text, Int) {
      identical(db.requests.row(key), start.requests.row(key))
        or (db.requests.row(key) is none and db.excuses.row(key) is not none)
    }

    invariant history.is_signed_since(db, start, tx)

    // Each permit whose rows have changed so far has a longer history.
    invariant every id: Text {
      db.history.count_in(:under(id)) >= start.history.count_in(:under(id))
    }

    invariant every key: (Text, Int) {
      db.history.count_in(:under(key.0)) > start.history.count_in(:under(key.0))
        or (identical(db.excuses.row(key), start.excuses.row(key))
          and identical(db.requests.row(key), start.requests.row(key)))
    }

    // Each permit that has a new entry so far has one more excuse.
    invariant every id: Text {
      db.excuses.count_in(:under(id)) >= start.excuses.count_in(:under(id))
    }

    invariant every key: (Text, Text) {
      db.excuses.count_in(:under(key.0)) > start.excuses.count_in(:under(key.0))
        or identical(db.history.row(key), start.history.row(key))
    }

    opened = access.open_to(:decide, db, user, tx, version.permit_id)
    excuses.save(edit db, edit tx, opened, year, Excuse { reason: :drought, note })
  }
}
