// The rules about reclaims, reversals and whatever else moves a volume. `State.rules` runs them.
import time
import server/backend { Tx }
import server/private_rows { Private }
import ../../share/units { AcreFeet }
import ../access
import ../records { SavedPastNotice }
import ../state { State }

pub fn keep(before: State, after: State, edit tx: Tx) {
  kept_bounds = tx.keeps_rule(
    "a reclaim comes after its notice's last day, and takes no more than that named",
    stay_within_their_notices(before, after, tx),
  )
  proved require kept_bounds

  kept_fresh = tx.keeps_rule(
    "a reclaim comes within 365 days of its notice's last day, with none of its years excused",
    have_fresh_and_unexcused_notices(before, after, tx),
  )
  proved require kept_fresh

  kept_reversals = tx.keeps_rule(
    "a past notice changes only by one reversal of its reclaim, with no notice open",
    change_only_by_one_reversal(before, after, tx),
  )
  proved require kept_reversals

  kept_account = tx.keeps_rule(
    "what reclaims take goes from the volume to the total reclaimed",
    account_for_reclaimed_water(before, after, tx),
  )
  proved require kept_account

  kept_corrections = tx.keeps_rule(
    "a volume is corrected only with a reason, and with no notice open",
    leave_only_corrections(before, after, tx),
  )
  proved require kept_corrections
}

fn stay_within_their_notices(before: State, after: State, tx: Tx) -> Bool {
  after.past_notices.all_changes(before.past_notices, (_, old_past, new_past) => {
    (none, some(row)) = (old_past, new_past) else return true
    past = access.read_as_author(before, tx, row) else return false
    :reclaimed(taken) = past.ending else return true
    taken <= past.notice.amount and time.date(tx.now) > past.notice.last_day
  })
}

// So whatever a holder has used since they got a notice counts, and the lapse is a recent one.
fn have_fresh_and_unexcused_notices(before: State, after: State, tx: Tx) -> Bool {
  today = time.date(tx.now)
  after.past_notices.all_changes(before.past_notices, ((id, _), old_past, new_past) => {
    (none, some(row)) = (old_past, new_past) else return true
    past = access.read_as_author(before, tx, row) else return false
    if past.ending is not :reclaimed(_) { return true }
    began = past.notice.sold_on else past.notice.served_on
    today.day_number() - past.notice.last_day.day_number() <= 365
      and not has_excuse_in(after, id, began.year, today.year)
  })
}

fn has_excuse_in(db: State, id: Str, first: Int, last: Int) -> Bool {
  claim result == any year in first..=last { db.excuses.row((id, year)) is not none }

  for year in first..=last {
    if db.excuses.has((id, year)) { return true }
  }

  false
}

pub fn change_only_by_one_reversal(before: State, after: State, tx: Tx) -> Bool {
  after.past_notices.all_changes(before.past_notices, ((id, _), old_past, new_past) => {
    old_row = old_past else return true
    was = access.read_as_author(before, tx, old_row) else return false
    now = access.read_as_author(before, tx, new_past else return false) else return false
    was.ending is :reclaimed(_)
      and was.reversal is none
      and now == SavedPastNotice { ..was, reversal: now.reversal }
      and not before.notices.has(id)
  })
}

// A permit's total reclaimed moves only with one of its past notices, and by just what that takes
// or returns. Its volume then moves by as much the other way.
fn account_for_reclaimed_water(before: State, after: State, tx: Tx) -> Bool {
  has_cause = after.permits.all_changes(before.permits, (id, old_permit, new_permit) => {
    (new_permit?.reclaimed else 0) == (old_permit?.reclaimed else 0)
      or not after.past_notices.all_changes(before.past_notices, (key, _, _) => key.0 != id)
  })

  has_cause and after.past_notices.all_changes(before.past_notices, (key, old_past, new_past) => {
    (some(was), some(now)) = (before.permits.get(key.0), after.permits.get(key.0)) else return false
    taken = stands_taken(before, tx, new_past) - stands_taken(before, tx, old_past)
    now.reclaimed == was.reclaimed + taken
      and (taken == 0 or now.volume == was.volume - taken)
      and after.past_notices.all_changes(
        before.past_notices,
        (other, _, _) => other.0 != key.0 or other == key,
      )
  })
}

fn stands_taken(db: State, tx: Tx, row: Private<SavedPastNotice>?) -> AcreFeet {
  past = access.read_as_author(db, tx, row else return 0) else return 0
  if past.ending is :reclaimed(taken) and past.reversal is none { taken } else { 0 }
}

// Whatever else moves a volume is a correction.
fn leave_only_corrections(before: State, after: State, tx: Tx) -> Bool {
  after.permits.all_changes(before.permits, (id, old_permit, new_permit) => {
    (some(was), some(now)) = (old_permit, new_permit) else return true
    if now.volume == was.volume or now.reclaimed != was.reclaimed { return true }
    not before.notices.has(id)
      and after.history.all_changes(before.history, (key, _, new_event) => {
        row = new_event else return true
        key.0 != id
          or (access.read_as_author(before, tx, row) is some(event) and not event.note.is_blank())
      })
  })
}
