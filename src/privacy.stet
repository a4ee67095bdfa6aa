// Proves that a holder learns nothing of anyone else's permit. Each function calls an export on two
// States that may differ in any way in other people's permits, even in which there are, and shows
// that the holder gets the same reply or the same refusal. Nothing calls them. Add one for each
// new export that takes the State and doesn't take `Staff`.
import calls { Edit, Seen }
import time
import server/backend { Now, Tx, User }
import ../share/reclaiming { PastNotice }
import ../share/units { Year }
import ../share/years { Excuse, Note, Report }
import ./access
import ./account
import ./answers
import ./history
import ./history { Version }
import ./inbox
import ./on_record
import ./permits
import ./permits { Summary }
import ./reports
import ./requests
import ./roles { Role }
import ./state { State }

// This doesn't use access.stet, or a mistake there would change the rule along with the code.
spec fn holds(db: State, user: User, id: Str) -> Bool { db.permits.row(id)?.holder_id == user.id }

spec fn agree_on(db: State, other: State, id: Str) -> Bool {
  identical(db.permits.row(id), other.permits.row(id))
    and every year: Int {
      identical(db.reports.row((id, year)), other.reports.row((id, year)))
        and identical(db.findings.row((id, year)), other.findings.row((id, year)))
        and identical(db.excuses.row((id, year)), other.excuses.row((id, year)))
        and identical(db.requests.row((id, year)), other.requests.row((id, year)))
    }
    and every event_id: Text {
      identical(db.history.row((id, event_id)), other.history.row((id, event_id)))
    }
    and identical(db.notices.row(id), other.notices.row(id))
    and every notice_id: Text {
      identical(db.past_notices.row((id, notice_id)), other.past_notices.row((id, notice_id)))
    }
    and every key: (Text, Text, time.Date) {
      key.0 != id or db.daily_changes.row(key) == other.daily_changes.row(key)
    }
}

spec fn differ_only_in_others_permits(db: State, other: State, user: User) -> Bool {
  user.role < Role.officer.rank() and identical(db.names, other.names) and every id: Text {
    if holds(db, user, id) or holds(other, user, id) { agree_on(db, other, id) }
  }
}

type Outcome<T, E> = replied(T) | refused(E)

fn outcome<T, E>(call: fn() -> T fails E) -> Outcome<T, E> {
  :replied(call() catch refusal { return :refused(refusal) })
}

// ## Queries

pub fn one_permit_tells_nothing(
  db: State,
  other: State,
  user: User,
  now: Now,
  id: Text,
) -> ProofOnly<Bool> fails nothing {
  proved require differ_only_in_others_permits(db, other, user)
  claim result

  compare_histories(db, other, user, id)
  first = outcome(() => permits.one(user, db, now, id))
  second = outcome(() => permits.one(user, other, now, id))
  if first is :replied(ours) and second is :replied(theirs) {
    proof past_notices_agree(db, other, id, ours.past_notices, theirs.past_notices)
    proof summaries_agree(db, other, user, now, ours.summary, theirs.summary)
    prove ours.years == theirs.years
    prove ours.notice == theirs.notice
      and ours.terms == theirs.terms
      and ours.version == theirs.version
    prove identical(ours, theirs)
  }

  proof_only(identical(first, second))
}

pub fn list_tells_nothing(db: State, other: State, user: User, now: Now) -> ProofOnly<Bool>
    fails nothing {
  proved require differ_only_in_others_permits(db, other, user)
  claim result

  first = outcome(() => permits.list(user, db, now))
  second = outcome(() => permits.list(user, other, now))
  if first is :replied(ours) and second is :replied(theirs) {
    proof same_members_sorted(ours.map(it => it.id), theirs.map(it => it.id), (a, b) => a < b)
    prove every i in 0..ours.size { ours[i] == theirs[i] } by {
      summaries_agree(db, other, user, now, ours[i].summary, theirs[i].summary)
    }
  }

  proof_only(identical(first, second))
}

pub fn history_tells_nothing(
  db: State,
  other: State,
  user: User,
  id: Text,
  before: Text?,
) -> ProofOnly<Bool> fails nothing {
  proved require differ_only_in_others_permits(db, other, user)
  claim result

  first = outcome(() => history.of_permit(user, db, id, before))
  second = outcome(() => history.of_permit(user, other, id, before))
  if first is :replied(ours) and second is :replied(theirs) {
    spec our_ids = ours.events.map(it => it.id)
    spec their_ids = theirs.events.map(it => it.id)
    proof pages_start_alike(our_ids, their_ids, min(our_ids.size, their_ids.size))
    prove our_ids == their_ids
  }

  proof_only(identical(first, second))
}

pub fn count_of_requests_tells_nothing(db: State, user: User) -> Bool {
  require user.role < Role.officer.rank()
  claim succeeds and result

  inbox.count(user, db) == 0
}

pub fn own_name_tells_nothing(db: State, other: State, user: User) -> ProofOnly<Bool>
    fails nothing {
  proved require differ_only_in_others_permits(db, other, user)
  claim result

  proof_only(account.my_name(user, db) == account.my_name(user, other))
}

// ## Mutations
// These also show that the two States still differ only in others' permits, so a later call can't
// tell them apart either.

pub fn reporting_tells_nothing(
  edit db: State,
  edit other: State,
  user: User,
  edit tx: Tx,
  edit other_tx: Tx,
  id: Text,
  year: Year,
  change: Edit<Report?>,
) -> ProofOnly<Bool> fails nothing {
  proved require differ_only_in_others_permits(db, other, user) and identical(tx, other_tx)
  claim result

  first = outcome(() => reports.save(user, edit db, edit tx, id, year, change))
  second = outcome(() => reports.save(user, edit other, edit other_tx, id, year, change))
  proof_only(identical(first, second) and differ_only_in_others_permits(db, other, user))
}

pub fn asking_tells_nothing(
  edit db: State,
  edit other: State,
  user: User,
  edit tx: Tx,
  edit other_tx: Tx,
  id: Text,
  year: Year,
  excuse: Excuse,
) -> ProofOnly<Bool> fails nothing {
  proved require differ_only_in_others_permits(db, other, user) and identical(tx, other_tx)
  claim result

  first = outcome(() => requests.ask(user, edit db, edit tx, id, year, excuse))
  second = outcome(() => requests.ask(user, edit other, edit other_tx, id, year, excuse))
  proof_only(identical(first, second) and differ_only_in_others_permits(db, other, user))
}

pub fn withdrawing_tells_nothing(
  edit db: State,
  edit other: State,
  user: User,
  edit tx: Tx,
  edit other_tx: Tx,
  seen: Seen<Version>,
  year: Year,
) -> ProofOnly<Bool> fails nothing {
  proved require differ_only_in_others_permits(db, other, user) and identical(tx, other_tx)
  claim result

  compare_histories(db, other, user, seen.value.permit_id)
  first = outcome(() => requests.withdraw(user, edit db, edit tx, seen, year))
  second = outcome(() => requests.withdraw(user, edit other, edit other_tx, seen, year))
  proof_only(identical(first, second) and differ_only_in_others_permits(db, other, user))
}

pub fn answering_tells_nothing(
  edit db: State,
  edit other: State,
  user: User,
  edit tx: Tx,
  edit other_tx: Tx,
  id: Text,
  notice_id: Text,
  change: Edit<Note?>,
) -> ProofOnly<Bool> fails nothing {
  proved require differ_only_in_others_permits(db, other, user) and identical(tx, other_tx)
  claim result

  first = outcome(() => answers.save(user, edit db, edit tx, id, notice_id, change))
  second = outcome(() => answers.save(user, edit other, edit other_tx, id, notice_id, change))
  proof_only(identical(first, second) and differ_only_in_others_permits(db, other, user))
}

// ## Lemmas

proof fn past_notices_agree(
  db: State,
  other: State,
  id: Str,
  ours: [PastNotice],
  theirs: [PastNotice],
) {
  require agree_on(db, other, id)
  require on_record.has_past_notices(db, id, ours) and on_record.has_past_notices(other, id, theirs)
  claim ours == theirs

  same_members_sorted(ours.map(it => it.id), theirs.map(it => it.id), (a, b) => a < b)
  prove every i in 0..ours.size { ours[i] == theirs[i] }
}

// This isn't a `proof fn`, since only code can list a table's keys.
fn compare_histories(db: State, other: State, user: User, id: Str) {
  proved require differ_only_in_others_permits(db, other, user)
  claim if holds(db, user, id) {
    db.history.count_in(:under(id)) == other.history.count_in(:under(id))
  }

  if db.permits.get(id)?.holder_id != user.id { return }
  (ours, theirs) = (db.history.keys_in(:under(id)), other.history.keys_in(:under(id)))
  proof same_members_sorted(ours, theirs, (a, b) => a < b)
}

proof fn summaries_agree(
  db: State,
  other: State,
  user: User,
  now: Moment,
  ours: Summary,
  theirs: Summary,
) {
  require 1900 <= time.date(now).year <= 9999
  require ours.id == theirs.id and agree_on(db, other, ours.id) and identical(db.names, other.names)
  require permits.is_true_to_record(db, user, now, ours)
    and permits.is_true_to_record(other, user, now, theirs)
  claim ours == theirs

  spec permit = db.permits.row(ours.id) else never
  prove on_record.records_before(db, ours.id, permit, ours.year)
    == on_record.records_before(other, ours.id, permit, ours.year)
  prove on_record.uses_before(db, ours.id, permit, ours.year)
    == on_record.uses_before(other, ours.id, permit, ours.year)
}

// Two pages that each go down the same entries from the top, skipping none.
proof fn pages_start_alike(ours: [Text], theirs: [Text], count: Int) {
  require 0 <= count <= min(ours.size, theirs.size)
  require ours.strictly_sorted((a, b) => a > b) and theirs.strictly_sorted((a, b) => a > b)
  require every id in ours {
    theirs.has(id) or every other in theirs { id < other }
  }

  require every id in theirs {
    ours.has(id) or every other in ours { id < other }
  }

  claim every i in 0..count { ours[i] == theirs[i] }

  if count > 0 { pages_start_alike(ours, theirs, count - 1) }
}
