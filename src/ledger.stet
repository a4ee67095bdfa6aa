// Gathers a permit's rows into its years and its notices.
import calls
import time
import ../share/lapse { Standing }
import ../share/reclaiming {
  Notice, NoticeLimit, OpenNotice, PastNotice, Reversal, days_to_reclaim,
}
import ../share/units { Year }
import ../share/years { Excuse, Finding, Report, Request, YearRecord, Years }
import ./access { OpenPermit }
import ./on_record
import ./records { SavedNotice }
import ./state { State }

pub fn year_at(now: Moment) -> Year { time.date(now).year }

pub fn years_of(db: State, opened: OpenPermit, now: Moment) -> Years {
  claim on_record.has_years(db, opened.id, opened.permit, now, result)
  claim result.past == on_record.records_before(db, opened.id, opened.permit, result.current.year)
  claim result.unreported() == on_record.unreported(result.past)
  claim result.standing(opened.permit.volume)
    == on_record.standing(db, opened.id, opened.permit, now)

  var past = List<YearRecord>()
  for year in opened.permit.first_year..year_at(now) { past.push(record_of(db, opened, year)) }
  Years { past, current: record_of(db, opened, year_at(now)) }
}

pub fn standing_of(db: State, opened: OpenPermit, now: Moment) -> Standing {
  years_of(db, opened, now).standing(opened.permit.volume)
}

pub fn record_of(db: State, opened: OpenPermit, year: Year) -> YearRecord {
  claim result == on_record.record(db, opened.id, year)

  report = db.reports.get((opened.id, year)).map(row => opened.read(row))
  finding = db.findings.get((opened.id, year)).map(row => opened.read(row))
  excuse = db.excuses.get((opened.id, year)).map(row => opened.read(row))
  request = db.requests.get((opened.id, year)).map(row => opened.read(row))
  YearRecord {
    year,
    report: report.map(saved => Report { used: saved.used, note: saved.note }),
    finding: finding.map(saved => Finding { used: saved.used, note: saved.note }),
    excuse: excuse.map(saved => Excuse { reason: saved.reason, note: saved.note }),
    request: request.map(saved => Request {
      reason: saved.reason,
      note: saved.note,
      refusal: saved.refusal,
      asked_on: saved.asked_on,
    }),
  }
}

pub fn waiting_request(db: State, opened: OpenPermit, year: Year) -> Request {
  record = record_of(db, opened, year)
  if record.is_waiting() and record.request is some(request) { return request }
  fail calls.invalid("No request for {year} is waiting.")
}

// Refuses a year that the permit doesn't have.
pub fn check_year(opened: OpenPermit, year: Year, now: Moment) {
  if year > year_at(now) { fail calls.invalid("{year} hasn't begun yet.") }
  if year < opened.permit.first_year {
    fail calls.invalid("This permit's record begins in {opened.permit.first_year}.")
  }
}

// ## Notices

pub fn open_notice_of(db: State, opened: OpenPermit, now: Moment) -> OpenNotice? {
  claim on_record.has_open_notice(db, opened.id, now, result)

  served = notice_from_saved(opened.read(try db.notices.get(opened.id)))
  (is_over, barred_by) = (time.date(now) > served.last_day, limit_on(db, opened, served, now))
  OpenNotice { served, is_over, barred_by }
}

fn limit_on(db: State, opened: OpenPermit, notice: Notice, now: Moment) -> NoticeLimit? {
  claim on_record.is_limit_on(db, opened.id, notice, now, result)

  today = time.date(now)
  if today.day_number() - notice.last_day.day_number() > days_to_reclaim { return :too_old }
  for year in notice.runs_from().year..=today.year {
    if db.excuses.has((opened.id, year)) { return :excused(year) }
  }

  none
}

// The oldest is first.
pub fn past_notices_of(db: State, opened: OpenPermit) -> List<PastNotice> {
  claim on_record.has_past_notices(db, opened.id, result)

  keys = db.past_notices.all().under(opened.id).keys()
  prove every key in keys { key.0 == opened.id }
  prove every i in 1..keys.size { keys[i - 1].1 < keys[i].1 }
  keys.map(key => past_notice(db, opened, key.1))
}

fn past_notice(db: State, opened: OpenPermit, id: Str) -> PastNotice {
  claim result.id == id and on_record.past_notice(db, opened.id, id) == result

  past =
    opened.read(db.past_notices.get((opened.id, id)) else panic("only a saved one is asked for"))
  PastNotice {
    id,
    notice: notice_from_saved(past.notice),
    ending: past.ending,
    ended_on: past.ended_on,
    note: past.note,
    reversal: past.reversal.map(saved => Reversal {
      reversed_on: saved.reversed_on,
      note: saved.note,
    }),
  }
}

pub fn notice_from_saved(take saved: SavedNotice) -> Notice {
  SavedNotice { id, served_on, amount, last_day, note, answer, sold_on } = take saved
  Notice { id, served_on, amount, last_day, note, answer, sold_on }
}
