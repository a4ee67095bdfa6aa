// What people read: the list of permits, and each one in full.
import fields
import time
import server/backend { Now, User }
import ../share/lapse { Standing, Status }
import ../share/reclaiming { NoticeInBrief, OpenNotice, PastNotice }
import ../share/units { AcreFeet, Volume, Year }
import ../share/years { Years }
import ./access
import ./access { OpenPermit }
import ./account
import ./history
import ./history { Version }
import ./ledger
import ./on_record
import ./register { Terms }
import ./state { State }

pub data Summary {
  key id: Text,
  number: Text,
  holder: Text,
  place: Text,
  source: Text,
  volume: Volume,
  reclaimed: AcreFeet,
  is_closed: Bool,
  is_own: Bool,
  year: Year,    // This year, by the server's clock.
  used: Volume,  // What has been reported for it so far.
  standing: Standing,
  status: Status,
  unreported: List<Year>,
  lacks_reports: Bool,
}

pub Summary is fields.Fields

pub data Listed { key id: Text, summary: Summary, notice: NoticeInBrief? }

pub data Details {
  summary: Summary,
  terms: Terms?,
  years: Years,
  notice: OpenNotice?,
  past_notices: List<PastNotice>,
  today: time.Date,  // By the server's clock, in UTC.
  version: Version,
  may_report: Bool,
  may_ask: Bool,
  may_answer: Bool,
  may_decide: Bool,
  may_reopen: Bool,
  may_reverse: Bool,
  closed_by: Text?,  // The id of the notice whose reclaim closed it, if one did.
}

// All of the summary comes from the rows of the permit that it names.
pub spec fn is_true_to_record(db: State, user: User, now: Moment, summary: Summary) -> Bool {
  permit = db.permits.row(summary.id) else return false
  this_year = time.date(now).year
  standing = on_record.standing(db, summary.id, permit, now)
  summary.number == permit.number
    and summary.holder == (db.names.row(permit.holder_id) else "")
    and summary.place == permit.place
    and summary.source == permit.source
    and summary.volume == permit.volume
    and summary.reclaimed == permit.reclaimed
    and summary.is_closed == permit.is_closed
    and summary.is_own == (permit.holder_id == user.id)
    and summary.year == this_year
    and summary.used == on_record.use_in(db, summary.id, this_year).used
    and summary.standing == standing
    and summary.standing.safe + summary.standing.lapsing == permit.volume
    and summary.status == standing.status()
    and summary.unreported
      == on_record.unreported(on_record.records_before(db, summary.id, permit, this_year))
    and summary.lacks_reports == (summary.unreported.size > 0)
}

pub spec fn are_true_to_record(db: State, user: User, now: Moment, details: Details) -> Bool {
  permit = db.permits.row(details.summary.id) else return false
  is_true_to_record(db, user, now, details.summary)
    and on_record.has_years(db, details.summary.id, permit, now, details.years)
    and details.years.standing(permit.volume) == details.summary.standing
    and on_record.has_open_notice(db, details.summary.id, now, details.notice)
    and on_record.has_past_notices(db, details.summary.id, details.past_notices)
}

export query list(user: User, db: State, now: Now) -> List<Listed> {
  claim succeeds and result.map(listed => listed.id).strictly_sorted((a, b) => a < b)
  claim succeeds and every id: Text {
    result.any(listed => listed.id == id) == access.may_see(db, user, id)
  }

  claim succeeds and every listed in result {
    listed.summary.id == listed.id
      and is_true_to_record(db, user, now, listed.summary)
      and on_record.has_notice_in_brief(db, listed.id, now, listed.notice)
  }

  access.open_all(db, user).map(opened => Listed {
    id: opened.id,
    summary: summary(db, user, opened, ledger.years_of(db, opened, now)),
    notice: ledger.open_notice_of(db, opened, now)?.in_brief(),
  })
}

export query one(user: User, db: State, now: Now, id: Text) -> Details {
  claim succeeds == access.may_see(db, user, id)
  claim if succeeds {
    result.summary.id == id and are_true_to_record(db, user, now, result)
  }

  details(db, user, access.open(db, user, id), now)
}

fn details(db: State, user: User, opened: OpenPermit, now: Moment) -> Details {
  (years, notice) = (ledger.years_of(db, opened, now), ledger.open_notice_of(db, opened, now))
  may_answer = opened.allows(user, :answer) and notice?.is_over == false
  Details {
    summary: summary(db, user, opened, years),
    terms: Terms.of_permit(opened.permit),
    years,
    notice,
    past_notices: ledger.past_notices_of(db, opened),
    today: time.date(now),
    version: history.version_of(db, opened, now),
    may_report: opened.allows(user, :report),
    may_ask: opened.allows(user, :ask),
    may_answer,
    may_decide: opened.allows(user, :decide),
    may_reopen: opened.allows(user, :reopen),
    may_reverse: opened.allows(user, :reverse) and not db.notices.has(opened.id),
    closed_by: opened.permit.closed_by,
  }
}

fn summary(db: State, user: User, opened: OpenPermit, years: Years) -> Summary {
  permit = opened.permit
  (standing, unreported) = (years.standing(permit.volume), years.unreported())
  Summary {
    id: opened.id,
    number: permit.number,
    holder: account.name_of(db, permit.holder_id),
    place: permit.place,
    source: permit.source,
    volume: permit.volume,
    reclaimed: permit.reclaimed,
    is_closed: permit.is_closed,
    is_own: opened.is_held_by(user),
    year: years.current.year,
    used: years.current.used(),
    standing,
    status: standing.status(),
    unreported,
    lacks_reports: not unreported.is_empty(),
  }
}
