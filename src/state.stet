// What the server saves, and the rules that every change has to follow. Rows are held in memory,
// and each change is synced to a log on disk before the reply is sent.
import time
import unicode
import server/members
import server/private_rows { Private }
import server/saved_state
import server/store
import ./access
import ./notice_rules
import ./numbers
import ./records {
  Name, Permit, SavedEvent, SavedExcuse, SavedFinding, SavedNotice, SavedPastNotice, SavedReport,
  SavedRequest,
}
import ./roles { Role }

pub type State {
  pub names: store.Table<Text, Name> = store.Table(),  // by account id
  pub permits: store.Table<Text, Permit, store.InMemory, PermitIndexes> = store.Table(),  // by id

  // These are keyed by a permit's id and a year. Each row's owner is that permit and not its
  // holder, so the rows go with a permit that changes hands.
  pub reports: store.Table<(Text, Int), Private<SavedReport>> = store.Table(),
  pub findings: store.Table<(Text, Int), Private<SavedFinding>> = store.Table(),
  pub excuses: store.Table<(Text, Int), Private<SavedExcuse>> = store.Table(),
  pub requests: store.Table<(Text, Int), Private<SavedRequest>> = store.Table(),

  // By a permit's id and the event's, and owned in the same way.
  pub history: store.Table<(Text, Text), Private<SavedEvent>> = store.Table(),

  // A permit's open notice, by its id, and those that have ended, by its id and theirs. These are
  // owned in the same way too.
  pub notices: store.Table<Text, Private<SavedNotice>> = store.Table(),
  pub past_notices: store.Table<(Text, Text), Private<SavedPastNotice>> = store.Table(),

  // How many entries a holder added to a permit's history, by its id, theirs and the day in UTC.
  pub daily_changes: store.Table<(Text, Text, time.Date), Int> = store.Table(),
}

pub State is store.Tables

pub data PermitIndexes {
  holder: store.Index<Text>,
  number: store.Index<Text>,
  look: store.Index<Text>,
}

pub PermitIndexes is store.Indexes<Text, Permit> {
  fn add_keys(edit self, _id: Text, permit: Permit) {
    @holder.add(permit.holder_id)
    @number.add_unique(unicode.name_key(permit.number))

    // A rule keeps these apart. If the index did, a register that already had two numbers with one
    // look couldn't be started, and so couldn't be mended.
    @look.add(numbers.look_of(permit.number))
  }
}

pub const database = saved_state.Database<State>.new()

// Users sign in with an email address that they've shown is theirs. Their session is in a cookie.
pub const store_options: saved_state.Options = saved_state.Options {
  members: members.Options {
    token_transport: :cookie,
    names: :confirmed_emails,
    top_role: Role.admin.rank(),  // so that an admin who leaves can be removed by another
  },
}

pub State is saved_state.Stored {
  keeps_members = true
  keeps_jobs = true
  staff_role = Role.officer.rank()  // The lowest rank for an export that takes `Staff`.

  // This runs after every change, whichever mutation, job or sign-up made it. If a rule is broken,
  // nothing is saved. Each `proved require` shows that no mutation can break its rule.
  fn rules(before: State, after: State, edit tx: saved_state.Tx) {
    State {
      names,
      permits,
      reports,
      findings,
      excuses,
      requests,
      history,
      notices,
      past_notices,
      daily_changes,
    } = after

    is_officer = tx.role >= Role.officer.rank()

    guard_names(before.names, names, edit tx)

    by_another_officer = permits.all_changes(before.permits, (_, old_permit, new_permit) => {
      is_officer and old_permit?.holder_id != tx.user_id and new_permit?.holder_id != tx.user_id
    })

    kept_permits =
      tx.keeps_rule("only an officer changes a permit, and never their own", by_another_officer)
    proved require kept_permits

    stays_on_file = permits.all_changes(before.permits, (id, old_permit, new_permit) => {
      was = old_permit else return true
      now = new_permit else return false
      not was.is_closed
        or now == was
        or (was.closed_by is none and now == Permit { ..was, is_closed: false })
        or notice_rules.is_reversal(before, after, id, was, now)
    })

    kept_on_file = tx.keeps_rule(
      "a permit is never deleted, and a closed one is only reopened or given water back",
      stays_on_file,
    )
    proved require kept_on_file

    looks_new = permits.all_new_values(
      before.permits,
      permit => permit.number,
      number => {
        numbers.is_plain(number) and permits.count_by(it => it.look, numbers.look_of(number)) <= 1
      },
    )

    kept_looks_new = tx.keeps_rule("a new number is plain, and looks like no other", looks_new)
    proved require kept_looks_new

    by_holder = reports.all_changes(before.reports, ((id, _), _, _) => {
      before.permits.get(id)?.holder_id == tx.user_id
    })

    kept_reports = tx.keeps_rule("only its holder reports on a permit", by_holder)
    proved require kept_reports

    found_by_officer = findings.all_changes(before.findings, ((id, _), _, _) => {
      is_officer and before.permits.get(id)?.holder_id != tx.user_id
    })

    kept_findings =
      tx.keeps_rule("only an officer changes a finding, and never their own", found_by_officer)
    proved require kept_findings

    excused_by_officer = excuses.all_changes(before.excuses, ((id, _), _, _) => {
      is_officer and before.permits.get(id)?.holder_id != tx.user_id
    })

    kept_excuses =
      tx.keeps_rule("only an officer excuses a year, and never their own", excused_by_officer)
    proved require kept_excuses

    asked_by_holder = requests.all_changes(before.requests, ((id, _), old_request, new_request) => {
      is_holder = before.permits.get(id)?.holder_id == tx.user_id
      row = new_request else return is_holder or is_officer
      request = access.read_as_author(before, tx, row) else return false
      if request.refusal is none { return is_holder }
      asked = old_request else return false
      is_officer
        and not is_holder
        and access.read_as_author(before, tx, asked) == SavedRequest { ..request, refusal: none }
    })

    kept_requests =
      tx.keeps_rule("only its holder makes a request, and only an officer answers", asked_by_holder)
    proved require kept_requests

    is_answered = requests.all_changes(before.requests, (key, _, new_request) => {
      if before.permits.get(key.0)?.holder_id == tx.user_id { return true }
      row = new_request else return excuses.has(key)
      access.read_as_author(before, tx, row)?.refusal is some(reason) and not reason.is_blank()
    })

    kept_is_answered = tx.keeps_rule(
      "an officer ends a request only by excusing its year, or declining with a reason",
      is_answered,
    )
    proved require kept_is_answered

    kept_notices = tx.keeps_rule(
      "only an officer serves or ends a notice, and never their own",
      notice_rules.are_decided_by_another_officer(before, after, tx),
    )
    proved require kept_notices

    kept_fair_time = tx.keeps_rule(
      "a notice gives 60 to 365 days to answer",
      notice_rules.give_fair_time(before, after, tx),
    )
    proved require kept_fair_time

    kept_counted_year = tx.keeps_rule(
      "no notice is served in an excused year",
      notice_rules.are_served_in_counted_years(before, after, tx),
    )
    proved require kept_counted_year

    kept_answers = tx.keeps_rule(
      "an open notice changes only by a sale, or its holder's answer until its last day ends",
      notice_rules.change_only_by_timely_answer(before, after, tx),
    )
    proved require kept_answers

    kept_through_sales = tx.keeps_rule(
      "a notice goes with a permit that's sold, unanswered and with its whole time",
      notice_rules.go_with_their_permits(before, after, tx),
    )
    proved require kept_through_sales

    kept_pinned = tx.keeps_rule(
      "while a notice is open, its permit stays open and keeps its volume",
      notice_rules.pin_their_permits(before, after),
    )
    proved require kept_pinned

    kept_filed = tx.keeps_rule(
      "a notice ends once, and is kept as it was",
      notice_rules.are_filed_as_they_end(before, after, tx),
    )
    proved require kept_filed

    kept_bounds = tx.keeps_rule(
      "a reclaim comes after its notice's last day, and takes no more than that named",
      notice_rules.bound_their_reclaims(before, after, tx),
    )
    proved require kept_bounds

    kept_fresh = tx.keeps_rule(
      "a reclaim comes within 365 days of its notice's last day, with none of its years excused",
      notice_rules.are_fresh_and_unexcused_at_reclaim(before, after, tx),
    )
    proved require kept_fresh

    kept_reversals = tx.keeps_rule(
      "a past notice changes only by one reversal of its reclaim, with no notice open",
      notice_rules.change_only_by_one_reversal(before, after, tx),
    )
    proved require kept_reversals

    kept_account = tx.keeps_rule(
      "what reclaims take goes from the volume to the total reclaimed",
      notice_rules.account_for_reclaimed_water(before, after, tx),
    )
    proved require kept_account

    kept_corrections = tx.keeps_rule(
      "a volume is corrected only with a reason, and with no notice open",
      notice_rules.leave_only_corrections(before, after, tx),
    )
    proved require kept_corrections

    is_dated = requests.all_changes(before.requests, (_, _, new_request) => {
      row = new_request else return true
      access.read_as_author(before, tx, row) is some(request)
        and (request.refusal is not none or request.asked_on == time.date(tx.now))
    })

    kept_is_dated = tx.keeps_rule("a request has the day on which it was made", is_dated)
    proved require kept_is_dated

    is_open = reports.all_changes(before.reports, ((id, _), _, _) => before.is_open(id))
      and findings.all_changes(before.findings, ((id, _), _, _) => before.is_open(id))
      and excuses.all_changes(before.excuses, ((id, _), _, _) => before.is_open(id))
      and requests.all_changes(before.requests, ((id, _), _, _) => before.is_open(id))
    kept_is_open = tx.keeps_rule("a closed permit's years don't change", is_open)
    proved require kept_is_open

    on_open_permit = notices.all_changes(before.notices, (id, _, _) => before.is_open(id))
    kept_on_open_permit = tx.keeps_rule("a closed permit gets no notice", on_open_permit)
    proved require kept_on_open_permit

    this_year = time.date(tx.now).year
    has_begun = reports.all_changes(before.reports, ((_, year), _, _) => year <= this_year)
      and excuses.all_changes(before.excuses, ((_, year), _, _) => year <= this_year)
      and requests.all_changes(
        before.requests,
        ((_, year), _, row) => row is none or year <= this_year,
      )
    kept_has_begun = tx.keeps_rule("nothing is saved for a year that hasn't begun", has_begun)
    proved require kept_has_begun

    has_ended =
      findings.all_changes(before.findings, ((_, year), _, row) => row is none or year < this_year)
    kept_has_ended = tx.keeps_rule("a finding is for a year that has ended", has_ended)
    proved require kept_has_ended

    is_recorded = permits.all_changes(before.permits, (id, _, _) => after.has_new_event(before, id))
      and reports.all_changes(before.reports, ((id, _), _, _) => after.has_new_event(before, id))
      and findings.all_changes(before.findings, ((id, _), _, _) => after.has_new_event(before, id))
      and excuses.all_changes(before.excuses, ((id, _), _, _) => after.has_new_event(before, id))
      and requests.all_changes(before.requests, ((id, _), _, _) => after.has_new_event(before, id))
      and notices.all_changes(before.notices, (id, _, _) => after.has_new_event(before, id))
      and past_notices.all_changes(
        before.past_notices,
        ((id, _), _, _) => after.has_new_event(before, id),
      )
    kept_is_recorded = tx.keeps_rule("every change to a permit is in its history", is_recorded)
    proved require kept_is_recorded

    is_fixed = history.all_old_rows(before.history, _ => false)
    kept_is_fixed = tx.keeps_rule("the history is never changed", is_fixed)
    proved require kept_is_fixed

    has_cause = history.all_changes(before.history, ((id, _), _, _) => {
      permits.get(id) != before.permits.get(id)
        or has_changed_under(id, excuses, before.excuses)
        or has_changed_under(id, reports, before.reports)
        or has_changed_under(id, findings, before.findings)
        or has_changed_under(id, requests, before.requests)
        or notices.get(id) != before.notices.get(id)
    })

    kept_has_cause = tx.keeps_rule(
      "every entry in a permit's history comes with a change to that permit",
      has_cause,
    )
    proved require kept_has_cause

    is_signed = history.all_changes(before.history, (_, _, new_event) => {
      row = new_event else return true
      access.read_as_author(before, tx, row) is some(event)
        and event.author_id == tx.user_id
        and event.at == tx.now
    })

    kept_is_signed = tx.keeps_rule("an event says who made the change, and when", is_signed)
    proved require kept_is_signed

    today = time.date(tx.now)
    is_within_limit = history.all_changes(before.history, ((id, _), _, _) => {
      before.permits.get(id)?.holder_id != tx.user_id
        or after.has_counted(before, (id, tx.user_id, today))
    })
      and daily_changes.all_changes(before.daily_changes, ((id, holder_id, day), _, _) => {
        (holder_id, day) == (tx.user_id, today)
          and before.permits.get(id)?.holder_id == holder_id
          and after.has_counted(before, (id, holder_id, day))
      })

    kept_is_within_limit =
      tx.keeps_rule("a holder's changes are counted, up to 300 a day", is_within_limit)
    proved require kept_is_within_limit
  }

  // These run after every change too, and a new release tests them on the rows that it starts with.
  fn invariants(before: State, after: State, edit checks: saved_state.Checks) {
    State {
      names,
      permits,
      reports,
      findings,
      excuses,
      requests,
      history,
      notices,
      past_notices,
      daily_changes: _,
    } = after

    holders_exist = permits.all_new_values(
      before.permits,
      permit => permit.holder_id,
      id => names.has(id),
    )
      and names.all_changes(before.names, (id, _, _) => {
        names.has(id) or permits.count_by(it => it.holder, id) == 0
      })

    kept_holders_exist = checks.keeps_rule("every permit's holder has an account", holders_exist)
    proved require kept_holders_exist

    in_permits_years = reports.all_changes(
      before.reports,
      (key, _, row) => after.has_year(key, row),
    )
      and findings.all_changes(before.findings, (key, _, row) => after.has_year(key, row))
      and excuses.all_changes(before.excuses, (key, _, row) => after.has_year(key, row))
      and requests.all_changes(before.requests, (key, _, row) => after.has_year(key, row))
      and permits.all_changes(before.permits, (id, old_permit, new_permit) => {
        first_year = new_permit?.first_year else return false

        // Its rows are new too, so they're tested above.
        was = old_permit?.first_year else return true
        first_year <= was or not after.has_rows_before(id, first_year)
      })

    kept_in_permits_years =
      checks.keeps_rule("a row belongs to one of its permit's years", in_permits_years)
    proved require kept_in_permits_years

    has_right_owner =
      history.all_changes(before.history, ((id, _), _, event) => (event?.owner else id) == id)
    kept_has_right_owner =
      checks.keeps_rule("an event is private to its own permit", has_right_owner)
    proved require kept_has_right_owner

    have_right_owner = notices.all_changes(
      before.notices,
      (id, _, row) => (row?.owner else id) == id,
    )
      and past_notices.all_changes(
        before.past_notices,
        ((id, _), _, row) => (row?.owner else id) == id,
      )
    kept_have_right_owner =
      checks.keeps_rule("a notice is private to its own permit", have_right_owner)
    proved require kept_have_right_owner

    is_settled = excuses.all_changes(
      before.excuses,
      (key, _, excuse) => excuse is none or not requests.has(key),
    )
      and requests.all_changes(
        before.requests,
        (key, old_request, _) => old_request is not none or not excuses.has(key),
      )
    kept_is_settled = checks.keeps_rule("an excused year has no request", is_settled)
    proved require kept_is_settled
  }
}

// This is the one rule that isn't proved, so it's given nothing of any permit.
pub fn guard_names(
  before: store.Table<Text, Name>,
  after: store.Table<Text, Name>,
  edit tx: saved_state.Tx,
) {
  only_own_name = after.all_changes(before, (member_id, _, _) => member_id == tx.user_id)
  is_officer = tx.role >= Role.officer.rank()
  tx.guard_rule("only an officer sets someone else's name", only_own_name or is_officer)
}

fn State.is_open(self, permit_id: Str) -> Bool { @permits.get(permit_id)?.is_closed == false }

fn State.has_new_event(self, before: State, permit_id: Str) -> Bool {
  @history.count_under(permit_id) > before.history.count_under(permit_id)
}

fn State.has_counted(self, before: State, key: (Text, Text, time.Date)) -> Bool {
  added = @history.count_under(key.0) - before.history.count_under(key.0)
  @daily_changes.get(key) is some(count)
    and count == (before.daily_changes.get(key) else 0) + added
    and count <= 300
}

// Counting first spares a drought from searching all of its changes once for each permit.
fn has_changed_under<T: Copy + Owned + Equal>(
  permit_id: Str,
  after: store.Table<(Text, Int), T>,
  before: store.Table<(Text, Int), T>,
) -> Bool {
  after.count_under(permit_id) != before.count_under(permit_id)
    or not after.all_changes(before, ((id, _), _, _) => id != permit_id)
}

fn State.has_year<T>(self, key: (Text, Int), row: Private<T>?) -> Bool {
  (id, year) = key
  owner = row?.owner else return true
  owner == id and @permits.get(id) is some(permit) and year >= permit.first_year
}

pub fn State.has_rows_before(self, permit_id: Str, year: Int) -> Bool {
  // The rules and the code both call this, so only this claim would notice a mistake in it.
  claim result == any key: (Text, Int) { key.0 == permit_id and key.1 < year and @has_row(key) }

  keys = @reports.all().under(permit_id).keys()
    + @findings.all().under(permit_id).keys()
    + @excuses.all().under(permit_id).keys()
    + @requests.all().under(permit_id).keys()
  prove every key in keys { key.0 == permit_id and @has_row(key) }
  keys.any(key => key.1 < year)
}

pub spec fn State.has_row(self, key: (Text, Int)) -> Bool {
  @reports.row(key) is not none
    or @findings.row(key) is not none
    or @excuses.row(key) is not none
    or @requests.row(key) is not none
}
