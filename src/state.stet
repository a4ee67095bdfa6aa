// What the server saves, and the rules that every change has to follow. Rows are held in memory,
// and each change is synced to a log on disk before the reply is sent.
import time
import unicode
import server/members
import server/private_rows { Private }
import server/saved_state
import server/store
import ./numbers
import ./records {
  Name, Permit, SavedEvent, SavedExcuse, SavedFinding, SavedNotice, SavedPastNotice, SavedReport,
  SavedRequest,
}
import ./roles { Role }
import ./rules/author
import ./rules/history_rules
import ./rules/invariants
import ./rules/notice_rules
import ./rules/permit_rules
import ./rules/reclaim_rules
import ./rules/request_rules
import ./rules/year_rules

pub type State {
  pub names: store.Table<Text, Name> = store.Table(),  // by account id
  pub permits: store.Table<Text, Permit, store.InMemory, PermitIndexes> = store.Table(),  // by id

  // These are keyed by a permit's id and a year. Each row's owner is that permit and not its
  // holder, so the rows go with a permit that changes hands.
  pub reports: store.Table<(Text, Int), Private<SavedReport>> = store.Table(),
  pub findings: store.Table<(Text, Int), Private<SavedFinding>> = store.Table(),
  pub excuses: store.Table<(Text, Int), Private<SavedExcuse>> = store.Table(),
  pub requests: store.Table<(Text, Int), Private<SavedRequest>> = store.Table(),

  // By a permit's id and the event's, and owned in the same way.
  pub history: store.Table<(Text, Text), Private<SavedEvent>> = store.Table(),

  // A permit's open notice, by its id, and those that have ended, by its id and theirs. These are
  // owned in the same way too.
  pub notices: store.Table<Text, Private<SavedNotice>> = store.Table(),
  pub past_notices: store.Table<(Text, Text), Private<SavedPastNotice>> = store.Table(),

  // How many entries a holder added to a permit's history, by its id, theirs and the day in UTC.
  pub daily_changes: store.Table<(Text, Text, time.Date), Int> = store.Table(),
}

pub State is store.Tables

pub data PermitIndexes {
  holder: store.Index<Text>,
  number: store.Index<Text>,
  look: store.Index<Text>,
}

pub PermitIndexes is store.Indexes<Text, Permit> {
  fn add_keys(edit self, _id: Text, permit: Permit) {
    @holder.add(permit.holder_id)
    @number.add_unique(unicode.name_key(permit.number))

    // A rule keeps these apart. If the index did, a register that already had two numbers with one
    // look couldn't be started, and so couldn't be mended.
    @look.add(numbers.look_of(permit.number))
  }
}

pub const database = saved_state.Database<State>.new()

// Users sign in with an email address that they've shown is theirs. Their session is in a cookie.
pub const store_options: saved_state.Options = saved_state.Options {
  members: members.Options {
    token_transport: :cookie,
    names: :confirmed_emails,
    top_role: Role.admin.rank(),  // so that an admin who leaves can be removed by another
  },
}

pub State is saved_state.Stored {
  keeps_members = true
  keeps_jobs = true
  staff_role = Role.officer.rank()  // The lowest rank for an export that takes `Staff`.

  // This runs after every change, whichever mutation, job or sign-up made it. If a rule is broken,
  // nothing is saved. Each `proved require`, here or in rules/, shows that no mutation can break
  // its rule. The rules are written apart from the mutations that they check, so don't merge them.
  fn rules(before: State, after: State, edit tx: saved_state.Tx) {
    // A new table won't compile until it's listed here, so that its rules aren't forgotten.
    State {
      names,
      permits: _,
      reports: _,
      findings: _,
      excuses: _,
      requests: _,
      history,
      notices: _,
      past_notices: _,
      daily_changes: _,
    } = after

    // One rule has to stay here, since only a function with a `proved require` of its own passes
    // on those of the functions that it calls, for each mutation to prove.
    is_fixed = history.all_old_rows(before.history, _ => false)
    kept_fixed = tx.keeps_rule("the history is never changed", is_fixed)
    proved require kept_fixed

    guard_names(before.names, names, edit tx)
    permit_rules.keep(before, after, edit tx)
    year_rules.keep(before, after, edit tx)
    request_rules.keep(before, after, edit tx)
    notice_rules.keep(before, after, edit tx)
    reclaim_rules.keep(before, after, edit tx)
    history_rules.keep(before, after, edit tx)
  }

  // These run after every change too, and a new release tests them on the rows that it starts with.
  fn invariants(before: State, after: State, edit checks: saved_state.Checks) {
    kept_holders = checks.keeps_rule(
      "every permit's holder has an account",
      invariants.holders_have_accounts(before, after),
    )
    proved require kept_holders

    kept_years = checks.keeps_rule(
      "a row belongs to one of its permit's years",
      invariants.rows_are_in_their_permits_years(before, after),
    )
    proved require kept_years

    kept_events_private = checks.keeps_rule(
      "an event is private to its own permit",
      invariants.events_are_private(before, after),
    )
    proved require kept_events_private

    kept_notices_private = checks.keeps_rule(
      "a notice is private to its own permit",
      invariants.notices_are_private(before, after),
    )
    proved require kept_notices_private

    kept_settled = checks.keeps_rule(
      "an excused year has no request",
      invariants.excuses_settle_requests(before, after),
    )
    proved require kept_settled
  }
}

// This is the one rule that isn't proved, so it's given nothing of any permit.
pub fn guard_names(
  before: store.Table<Text, Name>,
  after: store.Table<Text, Name>,
  edit tx: saved_state.Tx,
) {
  only_own_name = after.all_changes(before, (member_id, _, _) => member_id == tx.user_id)
  tx.guard_rule("only an officer sets someone else's name", only_own_name or author.is_officer(tx))
}

pub fn State.is_open(self, permit_id: Str) -> Bool { @permits.get(permit_id)?.is_closed == false }

pub fn State.has_rows_before(self, permit_id: Str, year: Int) -> Bool {
  // The rules and the code both call this, so only this claim would notice a mistake in it.
  claim result == any key: (Text, Int) { key.0 == permit_id and key.1 < year and @has_row(key) }

  keys = @reports.all().under(permit_id).keys()
    + @findings.all().under(permit_id).keys()
    + @excuses.all().under(permit_id).keys()
    + @requests.all().under(permit_id).keys()
  prove every key in keys { key.0 == permit_id and @has_row(key) }
  keys.any(key => key.1 < year)
}

pub spec fn State.has_row(self, key: (Text, Int)) -> Bool {
  @reports.row(key) is not none
    or @findings.row(key) is not none
    or @excuses.row(key) is not none
    or @requests.row(key) is not none
}
