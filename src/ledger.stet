// Gathers a permit's rows into its years.
import calls
import time
import ../share/units { Year }
import ../share/years { Excuse, Finding, Report, Request, YearRecord, Years }
import ./access { OpenPermit }
import ./on_record
import ./state { State }

pub fn year_at(now: Moment) -> Year { time.date(now).year }

pub fn years_of(db: State, opened: OpenPermit, now: Moment) -> Years {
  claim on_record.has_years(db, opened.id, opened.permit, now, result)
  claim result.past == on_record.records_before(db, opened.id, opened.permit, result.current.year)
  claim result.unreported() == on_record.unreported(result.past)
  claim result.standing(opened.permit.volume)
    == on_record.standing(db, opened.id, opened.permit, now)

  var past = List<YearRecord>()
  for year in opened.permit.first_year..year_at(now) { past.push(record_of(db, opened, year)) }
  Years { past, current: record_of(db, opened, year_at(now)) }
}

pub fn record_of(db: State, opened: OpenPermit, year: Year) -> YearRecord {
  claim result == on_record.record(db, opened.id, year)

  report = db.reports.get((opened.id, year)).map(row => opened.read(row))
  finding = db.findings.get((opened.id, year)).map(row => opened.read(row))
  excuse = db.excuses.get((opened.id, year)).map(row => opened.read(row))
  request = db.requests.get((opened.id, year)).map(row => opened.read(row))
  YearRecord {
    year,
    report: report.map(saved => Report { used: saved.used, note: saved.note }),
    finding: finding.map(saved => Finding { used: saved.used, note: saved.note }),
    excuse: excuse.map(saved => Excuse { reason: saved.reason, note: saved.note }),
    request: request.map(saved => Request {
      reason: saved.reason,
      note: saved.note,
      refusal: saved.refusal,
    }),
  }
}

pub fn waiting_request(db: State, opened: OpenPermit, year: Year) -> Request {
  record = record_of(db, opened, year)
  if record.is_waiting() and record.request is some(request) { return request }
  fail calls.invalid("No request for {year} is waiting.")
}

// Refuses a year that the permit doesn't have.
pub fn check_year(opened: OpenPermit, year: Year, now: Moment) {
  if year > year_at(now) { fail calls.invalid("{year} hasn't begun yet.") }
  if year < opened.permit.first_year {
    fail calls.invalid("This permit's record begins in {opened.permit.first_year}.")
  }
}
