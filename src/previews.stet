// Proves that what the page shows before a change is what the server shows after it. Each function
// calls the exports as the page would. Nothing calls them, and `stet prove` tries every argument.
import calls { Edit, Seen }
import time
import server/backend { Now, Staff, Tx, User }
import ../share/lapse
import ../share/lapse { YearOfUse }
import ../share/reclaiming
import ../share/units { Volume, Year }
import ../share/years { Excuse, Finding, Note, Report, YearRecord, Years }
import ./drought
import ./excuses
import ./findings
import ./history { Version }
import ./ledger
import ./on_record
import ./permits
import ./reclaims
import ./register
import ./register { Terms }
import ./reports
import ./state { State }

// A holder reports the total that they tried in the planner, and nothing else happens that year.
pub fn planner_comes_true(
  user: User,
  edit db: State,
  edit tx: Tx,
  id: Text,
  change: Edit<Report?>,
  next_year: Now,
) -> Bool {
  require ledger.year_at(next_year) == ledger.year_at(tx.now) + 1
  require not db.reports.has((id, ledger.year_at(next_year)))

  // `State.rules` keeps a year from having a finding until it has ended.
  require not db.findings.has((id, ledger.year_at(tx.now)))
    and not db.findings.has((id, ledger.year_at(next_year)))
  claim if succeeds { result }

  shown = permits.one(user, db, tx.now, id)
  report =
    reports.save(user, edit db, edit tx, id, shown.years.current.year, change) else return false
  planned = shown.years.lapsing_at_year_end(shown.summary.volume, report.used)
  proof report_moves_figures(old db, db, id, tx.now, shown.years, report.used, next_year)
  permits.one(user, db, next_year, id).summary.standing.lapsing == planned
}

// While a year has a finding, no report for it moves a figure, whoever looks and whenever. The uses
// are all that the planner, the deadline and the previews go by.
pub fn report_moves_nothing_under_finding(
  user: User,
  viewer: User,
  edit db: State,
  edit tx: Tx,
  id: Text,
  year: Year,
  change: Edit<Report?>,
  then: Now,
) -> Bool {
  require db.findings.has((id, year))
  claim if succeeds { result }

  before = permits.one(viewer, db, then, id)
  _ = reports.save(user, edit db, edit tx, id, year, change)
  after = permits.one(viewer, db, then, id)
  proof same_uses_same_figures(old db, db, id, before.years, after.years, then)
  after.summary == before.summary
    and after.notice == before.notice
    and after.years.all().map(it => it.of_use()) == before.years.all().map(it => it.of_use())
}

// The holder who asks for an excuse is shown the same preview as the officer who grants it.
pub fn preview_of_excuse_comes_true(
  viewer: User,
  staff: Staff,
  edit db: State,
  edit tx: Tx,
  seen: Seen<Version>,
  year: Year,
  excuse: Excuse,
) -> Bool {
  claim if succeeds { result }

  shown = permits.one(viewer, db, tx.now, seen.value.permit_id)
  excuses.grant(staff, edit db, edit tx, seen, year, excuse)
  proof excuse_moves_figures(old db, db, seen.value.permit_id, tx.now, shown.years, year, true)
  permits.one(viewer, db, tx.now, seen.value.permit_id).summary.standing
    == shown.years.preview(shown.summary.volume, year, true).after
}

pub fn preview_of_taking_back_comes_true(
  viewer: User,
  staff: Staff,
  edit db: State,
  edit tx: Tx,
  seen: Seen<Version>,
  year: Year,
  note: Note,
) -> Bool {
  claim if succeeds { result }

  shown = permits.one(viewer, db, tx.now, seen.value.permit_id)
  excuses.revoke(staff, edit db, edit tx, seen, year, note)
  proof excuse_moves_figures(old db, db, seen.value.permit_id, tx.now, shown.years, year, false)
  permits.one(viewer, db, tx.now, seen.value.permit_id).summary.standing
    == shown.years.preview(shown.summary.volume, year, false).after
}

pub fn preview_of_finding_comes_true(
  viewer: User,
  staff: Staff,
  edit db: State,
  edit tx: Tx,
  seen: Seen<Version>,
  year: Year,
  finding: Finding,
) -> Bool {
  claim if succeeds { result }

  shown = permits.one(viewer, db, tx.now, seen.value.permit_id)
  findings.save(staff, edit db, edit tx, seen, year, finding)
  proof finding_moves_figures(
    old db,
    db,
    seen.value.permit_id,
    tx.now,
    shown.years,
    year,
    finding.used,
  )
  permits.one(viewer, db, tx.now, seen.value.permit_id).summary.standing
    == shown.years.preview_finding(shown.summary.volume, year, finding.used).after
}

pub fn preview_of_withdrawing_comes_true(
  viewer: User,
  staff: Staff,
  edit db: State,
  edit tx: Tx,
  seen: Seen<Version>,
  year: Year,
  note: Note,
) -> Bool {
  // `State.rules` keeps a year from having a finding until it has ended.
  require not db.findings.has((seen.value.permit_id, ledger.year_at(tx.now)))
  claim if succeeds { result }

  shown = permits.one(viewer, db, tx.now, seen.value.permit_id)
  findings.withdraw(staff, edit db, edit tx, seen, year, note)
  proof finding_moves_figures(old db, db, seen.value.permit_id, tx.now, shown.years, year, none)
  permits.one(viewer, db, tx.now, seen.value.permit_id).summary.standing
    == shown.years.preview_finding(shown.summary.volume, year, none).after
}

// `chosen` is the position of any row that the officer has ticked.
pub fn preview_of_drought_comes_true(
  staff: Staff,
  edit db: State,
  edit tx: Tx,
  seen: Seen<List<Version>>,
  year: Year,
  note: Note,
  chosen: Int,
) -> Bool {
  claim if succeeds { result }

  shown = drought.candidates(staff, db, tx.now, year).permits.get(chosen) else return true
  if not seen.value.has(shown.version) { return true }
  id = shown.version.permit_id
  drought.declare(staff, edit db, edit tx, seen, year, note)
  proof drought_moves_figures(old db, db, id, tx.now, year)
  permits.one(User.of_staff(staff), db, tx.now, id).summary.standing == shown.preview.after
}

pub fn preview_of_new_terms_comes_true(
  staff: Staff,
  edit db: State,
  edit tx: Tx,
  id: Text,
  seen: Seen<Version>,
  change: Edit<Terms>,
  note: Note?,
) -> Bool {
  // `State.invariants` keeps this.
  require if db.permits.get(id) is some(permit) { not db.has_rows_before(id, permit.first_year) }
  claim if succeeds { result }

  shown = permits.one(User.of_staff(staff), db, tx.now, id)
  terms = register.amend(staff, edit db, edit tx, id, seen, change, note)
  years = shown.years.starting_in(terms.first_year)
  after = permits.one(User.of_staff(staff), db, tx.now, id)
  prove every year: Year {
    on_record.record(db, id, year) == on_record.record(old db, id, year)
  }

  prove every year: Year {
    if shown.terms is some(was) and year < was.first_year { not (old db).has_row((id, year)) }
  }

  prove years.past.size == after.years.past.size
  prove every i in 0..years.past.size {
    years.past[i] == on_record.record(old db, id, terms.first_year + i)
  }

  prove years.past == after.years.past
  after.summary.standing == years.standing(terms.volume)
}

// An officer changes the holder, and leaves the volume and the first year. No figure moves, and an
// open notice keeps its amount and its reason, and has the last day that the form named.
pub fn sale_moves_no_figure(
  staff: Staff,
  edit db: State,
  edit tx: Tx,
  id: Text,
  seen: Seen<Version>,
  change: Edit<Terms>,
  note: Note?,
) -> Bool {
  claim if succeeds { result }

  shown = permits.one(User.of_staff(staff), db, tx.now, id)
  was = shown.terms else return true
  terms = register.amend(staff, edit db, edit tx, id, seen, change, note)
  if terms.holder_id == was.holder_id { return true }
  if terms.volume != was.volume or terms.first_year != was.first_year { return true }
  after = permits.one(User.of_staff(staff), db, tx.now, id)
  proof volume_moves_figures(old db, db, id, tx.now, shown.years)
  after.summary.volume == shown.summary.volume
    and after.summary.standing == shown.summary.standing
    and after.summary.used == shown.summary.used
    and after.summary.reclaimed == shown.summary.reclaimed
    and (after.notice?.served).map(it => (it.amount, it.note, it.last_day))
      == (shown.notice?.served).map(it => (it.amount, it.note, it.last_day_if_sold(shown.today)))
}

// However little of a notice's time was left, a buyer loses no water in their first 60 days.
pub fn buyer_is_not_ambushed(
  staff: Staff,
  edit db: State,
  edit tx: Tx,
  edit later: Tx,
  seen: Seen<Version>,
  seen_later: Seen<Version>,
  change: Edit<Terms>,
  note: Note,
) -> Bool {
  // `State.rules` gives every notice this long when it's served, and keeps that through each sale.
  proved require if on_record.notice(db, seen.value.permit_id) is some(notice) {
    notice.last_day.day_number() - (notice.sold_on else notice.served_on).day_number() >= 60
  }

  require seen_later.value.permit_id == seen.value.permit_id
  claim if succeeds { result }

  seller_id = db.permits.get(seen.value.permit_id)?.holder_id
  terms = register.amend(staff, edit db, edit tx, seen.value.permit_id, seen, change, none)
  reclaims.reclaim(staff, edit db, edit later, seen_later, note)
  terms.holder_id == seller_id
    or time.date(later.now).day_number() > time.date(tx.now).day_number() + 60
}

// The holder is shown the same amount, as what the notice would take today. And whatever is taken,
// they keep all their safe water, and no more of it is at risk.
pub fn preview_of_reclaim_comes_true(
  viewer: User,
  staff: Staff,
  edit db: State,
  edit tx: Tx,
  seen: Seen<Version>,
  note: Note,
) -> Bool {
  claim if succeeds { result }

  shown = permits.one(viewer, db, tx.now, seen.value.permit_id)
  reclaims.reclaim(staff, edit db, edit tx, seen, note)
  (before, after) = (shown.summary, permits.one(viewer, db, tx.now, seen.value.permit_id).summary)
  notice = shown.notice?.in_brief() else return false
  left = reclaiming.would_leave(notice, before.volume, shown.years)
  proof volume_moves_figures(old db, db, seen.value.permit_id, tx.now, shown.years)
  proof lapse.taking_lapsing_water_keeps_the_rest(
    before.volume,
    left,
    shown.years.past.map(it => it.of_use()),
    shown.years.current.of_use(),
  )
  after.volume == left
    and before.volume - after.volume == reclaiming.would_take(notice, before.standing)
    and after.standing == shown.years.standing(left)
    and after.is_closed == (left == 0)
    and after.standing.safe == before.standing.safe
    and after.standing.at_risk == before.standing.at_risk
}

// `chosen` is the position of the past notice whose reclaim is reversed.
pub fn preview_of_reversal_comes_true(
  viewer: User,
  staff: Staff,
  edit db: State,
  edit tx: Tx,
  seen: Seen<Version>,
  chosen: Int,
  note: Note,
) -> Bool {
  claim if succeeds { result }

  shown = permits.one(viewer, db, tx.now, seen.value.permit_id)
  past = shown.past_notices.get(chosen) else return true
  reclaims.reverse(staff, edit db, edit tx, seen, past.id, note)
  :reclaimed(taken) = past.ending else return false
  volume = reclaiming.would_restore(taken, shown.summary.volume) else return false
  after = permits.one(viewer, db, tx.now, seen.value.permit_id).summary
  proof volume_moves_figures(old db, db, seen.value.permit_id, tx.now, shown.years)
  after.volume == volume
    and after.standing == shown.years.standing(volume)
    and after.is_closed == (shown.summary.is_closed and shown.closed_by != past.id)
}

// ## Lemmas

proof fn volume_moves_figures(before: State, after: State, id: Str, now: Moment, shown: Years) {
  require before.permits.row(id) is not none and after.permits.row(id) is not none

  spec was = before.permits.row(id) else never
  spec permit = after.permits.row(id) else never

  require on_record.has_years(before, id, was, now, shown) and permit.first_year == was.first_year
  require on_record.has_same_years(after, before)

  claim on_record.standing(after, id, permit, now) == shown.standing(permit.volume)

  prove on_record.uses_before(after, id, permit, shown.current.year)
    == shown.past.map(it => it.of_use())
}

proof fn same_uses_same_figures(
  before: State,
  after: State,
  id: Str,
  was: Years,
  is_now: Years,
  now: Moment,
) {
  require before.permits.row(id) is not none

  spec permit = before.permits.row(id) else never
  spec this_year = was.current.year

  require on_record.has_years(before, id, permit, now, was)
    and on_record.has_years(after, id, permit, now, is_now)
  require every year: Year {
    on_record.total_in(after, id, year) == on_record.total_in(before, id, year)
      and identical(after.excuses.row((id, year)), before.excuses.row((id, year)))
  }

  claim on_record.standing(after, id, permit, now) == on_record.standing(before, id, permit, now)
  claim is_now.all().map(it => it.of_use()) == was.all().map(it => it.of_use())
  claim on_record.unreported(on_record.records_before(after, id, permit, this_year))
    == on_record.unreported(on_record.records_before(before, id, permit, this_year))

  prove on_record.uses_before(after, id, permit, this_year)
    == on_record.uses_before(before, id, permit, this_year)
  same_unreported(
    on_record.records_before(after, id, permit, this_year),
    on_record.records_before(before, id, permit, this_year),
  )
}

spec fn count_alike(ours: [YearRecord], theirs: [YearRecord]) -> Bool {
  ours.size == theirs.size and every i in 0..ours.size {
    ours[i].year == theirs[i].year
      and ours[i].excuse == theirs[i].excuse
      and ours[i].total() == theirs[i].total()
  }
}

proof fn same_unreported(ours: [YearRecord], theirs: [YearRecord]) {
  require count_alike(ours, theirs)
  claim on_record.unreported(ours) == on_record.unreported(theirs)

  filters_agree(ours, theirs)
  spec our_counted = ours.filter(it => it.excuse is none)
  spec their_counted = theirs.filter(it => it.excuse is none)
  spec start = max(0, our_counted.size - 5)
  filters_agree(our_counted[start..], their_counted[start..])
}

proof fn filters_agree(ours: [YearRecord], theirs: [YearRecord]) {
  require count_alike(ours, theirs)
  claim count_alike(ours.filter(it => it.excuse is none), theirs.filter(it => it.excuse is none))
  claim ours.filter(it => it.report is none and it.finding is none).map(it => it.year)
    == theirs.filter(it => it.report is none and it.finding is none).map(it => it.year)

  if ours.size > 0 {
    filters_agree(ours[..ours.size - 1], theirs[..theirs.size - 1])
  }
}

proof fn report_moves_figures(
  before: State,
  after: State,
  id: Str,
  now: Moment,
  shown: Years,
  total: Volume,
  next_year: Moment,
) {
  require before.permits.row(id) is not none

  spec permit = before.permits.row(id) else never
  spec year = shown.current.year

  require on_record.has_years(before, id, permit, now, shown) and permit.first_year <= year
  require ledger.year_at(next_year) == year + 1 and on_record.use_in(after, id, year + 1).used == 0
  require every other: Year {
    on_record.use_in(after, id, other)
      == if other == year {
        YearOfUse { ..on_record.use_in(before, id, other), used: total }
      } else {
        on_record.use_in(before, id, other)
      }
  }

  claim on_record.standing(after, id, permit, next_year).lapsing
    == shown.lapsing_at_year_end(permit.volume, total)

  spec past = shown.past.map(it => it.of_use())
  spec ending = YearOfUse { ..shown.current.of_use(), used: total }
  prove on_record.uses_before(after, id, permit, year + 1) == past + [ending]
  lapse.at_risk_lapses_when_year_turns(
    permit.volume,
    past,
    ending,
    on_record.use_in(after, id, year + 1),
  )
}

proof fn excuse_moves_figures(
  before: State,
  after: State,
  id: Str,
  now: Moment,
  shown: Years,
  year: Year,
  is_excused: Bool,
) {
  require before.permits.row(id) is not none

  spec permit = before.permits.row(id) else never

  require on_record.has_years(before, id, permit, now, shown)
  require every other: Year {
    on_record.use_in(after, id, other)
      == if other == year {
        YearOfUse { ..on_record.use_in(before, id, other), is_excused }
      } else {
        on_record.use_in(before, id, other)
      }
  }

  claim on_record.standing(after, id, permit, now)
    == shown.preview(permit.volume, year, is_excused).after

  prove on_record.uses_before(after, id, permit, shown.current.year)
    == shown.past.map(it => it.of_use_if(year, is_excused))
}

proof fn finding_moves_figures(
  before: State,
  after: State,
  id: Str,
  now: Moment,
  shown: Years,
  year: Year,
  found: Volume?,
) {
  require before.permits.row(id) is not none and year < shown.current.year

  spec permit = before.permits.row(id) else never

  require on_record.has_years(before, id, permit, now, shown)
  require identical(after.reports, before.reports) and identical(after.excuses, before.excuses)
  require after.findings.differs_only_at(before.findings, (id, year))
  require on_record.inside(after.findings.row((id, year)))?.used == found

  claim on_record.standing(after, id, permit, now)
    == shown.preview_finding(permit.volume, year, found).after

  prove on_record.uses_before(after, id, permit, shown.current.year)
    == shown.past.map(it => it.of_use_if_found(year, found))
}

proof fn drought_moves_figures(before: State, after: State, id: Str, now: Moment, year: Year) {
  require before.permits.row(id) is not none and 1900 <= time.date(now).year <= 9999
  require every other: Year {
    on_record.use_in(after, id, other)
      == on_record.excused_in(year, on_record.use_in(before, id, other))
  }

  spec permit = before.permits.row(id) else never
  claim on_record.standing(after, id, permit, now)
    == on_record.standing_if_excused(before, id, permit, now, year)

  spec this_year = time.date(now).year
  prove on_record.uses_before(after, id, permit, this_year)
    == on_record.uses_before(before, id, permit, this_year)
      .map(use => on_record.excused_in(year, use))
}
