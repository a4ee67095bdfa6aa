// What the saved rows say of a permit, for claims to compare the server's replies with. None of
// this is built, and it shares no code with ledger.stet, which it checks.
import time
import server/private_rows
import server/private_rows { Private }
import ../share/lapse
import ../share/lapse { Setback, Standing, YearOfUse }
import ../share/reclaiming { Notice, NoticeInBrief, Obstacle, OpenNotice, PastNotice, Reversal }
import ../share/units { Volume, Year }
import ../share/years { Excuse, Finding, Report, Request, YearRecord, Years }
import ./records { Permit, SavedNotice }
import ./state { State }

pub spec fn inside<T: Copy + Owned>(row: Private<T>?) -> T? {
  stored = try row
  stored.read(private_rows.read_as(stored.owner))
}

pub spec fn record(db: State, id: Str, year: Year) -> YearRecord {
  YearRecord {
    year,
    report: if inside(db.reports.row((id, year))) is some(saved) {
      Report { used: saved.used, note: saved.note }
    } else {
      none
    },
    finding: if inside(db.findings.row((id, year))) is some(saved) {
      Finding { used: saved.used, note: saved.note }
    } else {
      none
    },
    excuse: if inside(db.excuses.row((id, year))) is some(saved) {
      Excuse { reason: saved.reason, note: saved.note }
    } else {
      none
    },
    request: if inside(db.requests.row((id, year))) is some(saved) {
      Request {
        reason: saved.reason,
        note: saved.note,
        refusal: saved.refusal,
        asked_on: saved.asked_on,
      }
    } else {
      none
    },
  }
}

// Each year from the permit's first is there once and in order, with its own rows.
pub spec fn has_years(db: State, id: Str, permit: Permit, now: Moment, years: Years) -> Bool {
  this_year = time.date(now).year
  years.current == record(db, id, this_year)
    and years.past.size == max(0, this_year - permit.first_year)
    and every i in 0..years.past.size { years.past[i] == record(db, id, permit.first_year + i) }
}

pub spec fn records_before(db: State, id: Str, permit: Permit, year: Year) -> [YearRecord] {
  claim result.size == max(0, year - permit.first_year)
  claim every i in 0..result.size { result[i] == record(db, id, permit.first_year + i) }

  range_list(permit.first_year, year).map(earlier => record(db, id, earlier))
}

// Those of the last five counted years that have neither a report nor a finding.
pub spec fn unreported(past: [YearRecord]) -> [Year] {
  counted = past.filter(it => it.excuse is none)
  counted[max(0, counted.size - 5)..]
    .filter(it => it.report is none and it.finding is none)
    .map(it => it.year)
}

// A finding counts in place of the report.
pub spec fn total_in(db: State, id: Str, year: Year) -> Volume? {
  if inside(db.findings.row((id, year))) is some(finding) { return finding.used }
  inside(db.reports.row((id, year)))?.used
}

// A year with no total counts as no use, and a request makes no difference.
pub spec fn use_in(db: State, id: Str, year: Year) -> YearOfUse {
  YearOfUse {
    year,
    used: total_in(db, id, year) else 0,
    is_excused: db.excuses.row((id, year)) is not none,
  }
}

pub spec fn uses_before(db: State, id: Str, permit: Permit, year: Year) -> [YearOfUse] {
  claim result.size == max(0, year - permit.first_year)
  claim every i in 0..result.size { result[i] == use_in(db, id, permit.first_year + i) }

  range_list(permit.first_year, year).map(earlier => use_in(db, id, earlier))
}

pub spec fn standing(db: State, id: Str, permit: Permit, now: Moment) -> Standing {
  this_year = time.date(now).year
  lapse.standing(permit.volume, uses_before(db, id, permit, this_year), use_in(db, id, this_year))
}

// The standing that the permit would have if one more year were excused.
pub spec fn standing_if_excused(
  db: State,
  id: Str,
  permit: Permit,
  now: Moment,
  year: Year,
) -> Standing {
  this_year = time.date(now).year
  past = uses_before(db, id, permit, this_year).map(use => excused_in(year, use))
  lapse.standing(permit.volume, past, excused_in(year, use_in(db, id, this_year)))
}

pub spec fn setback_if_excused(
  db: State,
  id: Str,
  permit: Permit,
  now: Moment,
  year: Year,
) -> Setback? {
  this_year = time.date(now).year
  (past, current) = (uses_before(db, id, permit, this_year), use_in(db, id, this_year))
  excused = past.map(use => excused_in(year, use)) + [excused_in(year, current)]
  lapse.setback(permit.volume, past + [current], excused, this_year)
}

pub spec fn excused_in(year: Year, use: YearOfUse) -> YearOfUse {
  YearOfUse { ..use, is_excused: use.is_excused or use.year == year }
}

// Every permit has the same terms, and the same use in each year.
pub spec fn has_same_figures(db: State, other: State) -> Bool {
  identical(db.permits, other.permits) and has_same_years(db, other)
}

pub spec fn has_same_years(db: State, other: State) -> Bool {
  identical(db.reports, other.reports)
    and identical(db.findings, other.findings)
    and identical(db.excuses, other.excuses)
    and identical(db.requests, other.requests)
}

// ## Notices

pub spec fn notice(db: State, id: Str) -> Notice? { as_shown(try inside(db.notices.row(id))) }

spec fn as_shown(saved: SavedNotice) -> Notice {
  Notice {
    id: saved.id,
    served_on: saved.served_on,
    amount: saved.amount,
    last_day: saved.last_day,
    note: saved.note,
    answer: saved.answer,
    sold_on: saved.sold_on,
  }
}

pub spec fn has_open_notice(db: State, id: Str, now: Moment, shown: OpenNotice?) -> Bool {
  saved = notice(db, id) else return shown is none
  shown is some(open)
    and open.served == saved
    and open.is_over == (saved.last_day < time.date(now))
    and is_limit_on(db, id, saved, now, open.barred_by)
}

pub spec fn has_notice_in_brief(db: State, id: Str, now: Moment, shown: NoticeInBrief?) -> Bool {
  saved = notice(db, id) else return shown is none
  shown is some(brief)
    and (brief.amount, brief.last_day) == (saved.amount, saved.last_day)
    and brief.is_over == (saved.last_day < time.date(now))
    and is_limit_on(db, id, saved, now, brief.barred_by)
}

// A notice's age comes first, and then the earliest of its years that's excused.
pub spec fn is_limit_on(db: State, id: Str, saved: Notice, now: Moment, limit: Obstacle?) -> Bool {
  (first, today) = ((saved.sold_on else saved.served_on).year, time.date(now))
  if today.day_number() > saved.last_day.day_number() + 365 { return limit is some(:too_old) }
  match limit {
    none => none_excused(db, id, first, today.year + 1)
    some(:excused(year)) => first <= year <= today.year
      and db.excuses.row((id, year)) is not none
      and none_excused(db, id, first, year)
    else => false
  }
}

spec fn none_excused(db: State, id: Str, from: Int, until: Int) -> Bool {
  every year in from..until { db.excuses.row((id, year)) is none }
}

// The buyer's notice is the seller's, if there was one, with no answer and its whole time to run.
pub spec fn is_passed_on(before: State, after: State, id: Str, now: Moment) -> Bool {
  was = inside(before.notices.row(id)) else return after.notices.row(id) is none
  today = time.date(now)
  inside(after.notices.row(id)) is some(passed)
    and passed == SavedNotice { ..was, last_day: passed.last_day, answer: none, sold_on: today }
    and passed.last_day.day_number() - today.day_number()
      == was.last_day.day_number() - (was.sold_on else was.served_on).day_number()
}

pub spec fn past_notice(db: State, id: Str, notice_id: Str) -> PastNotice? {
  saved = try inside(db.past_notices.row((id, notice_id)))
  PastNotice {
    id: notice_id,
    notice: as_shown(saved.notice),
    ending: saved.ending,
    ended_on: saved.ended_on,
    note: saved.note,
    reversal: if saved.reversal is some(it) {
      Reversal { reversed_on: it.reversed_on, note: it.note }
    } else {
      none
    },
  }
}

// Each of the permit's past notices is there once and in order, and no other.
pub spec fn has_past_notices(db: State, id: Str, shown: [PastNotice]) -> Bool {
  shown.map(past => past.id).strictly_sorted((a, b) => a < b)
    and every notice_id: Text {
      shown.any(past => past.id == notice_id) == (db.past_notices.row((id, notice_id)) is not none)
    }
    and every past in shown { past_notice(db, id, past.id) == past }
}
