// The tests behind those of `State.rules` that are about notices. They share nothing with the
// mutations that they check.
import time
import server/backend { Tx }
import server/private_rows { Private }
import ../share/units { AcreFeet }
import ./access
import ./records { Permit, SavedNotice, SavedPastNotice }
import ./roles { Role }
import ./state { State }

pub fn are_decided_by_another_officer(before: State, after: State, tx: Tx) -> Bool {
  after.notices.all_changes(before.notices, (id, old_notice, new_notice) => {
    is_answer = old_notice is not none and new_notice is not none and not is_sold(before, after, id)
    is_answer or is_another_officer(before, tx, id)
  })
    and after.past_notices.all_changes(before.past_notices, ((id, _), _, _) => {
      is_another_officer(before, tx, id)
    })
}

fn is_another_officer(db: State, tx: Tx, permit_id: Str) -> Bool {
  tx.role >= Role.officer.rank() and db.permits.get(permit_id)?.holder_id != tx.user_id
}

fn is_sold(before: State, after: State, permit_id: Str) -> Bool {
  before.permits.get(permit_id) is some(was)
    and after.permits.get(permit_id)?.holder_id != was.holder_id
}

pub fn give_fair_time(before: State, after: State, tx: Tx) -> Bool {
  today = time.date(tx.now)
  after.notices.all_changes(before.notices, (_, old_notice, new_notice) => {
    (none, some(row)) = (old_notice, new_notice) else return true
    notice = access.read_as_author(before, tx, row) else return false
    notice.answer is none
      and notice.sold_on is none
      and notice.served_on == today
      and 60 <= notice.last_day.day_number() - today.day_number() <= 365
  })
}

pub fn are_served_in_counted_years(before: State, after: State, tx: Tx) -> Bool {
  after.notices.all_changes(before.notices, (id, old_notice, _) => {
    old_notice is not none or not after.excuses.has((id, time.date(tx.now).year))
  })
}

// `go_with_their_permits` says what a sale does to one.
pub fn change_only_by_timely_answer(before: State, after: State, tx: Tx) -> Bool {
  after.notices.all_changes(before.notices, (id, old_notice, new_notice) => {
    (some(old_row), some(new_row)) = (old_notice, new_notice) else return true
    if is_sold(before, after, id) { return true }
    was = access.read_as_author(before, tx, old_row) else return false
    now = access.read_as_author(before, tx, new_row) else return false
    before.permits.get(id)?.holder_id == tx.user_id
      and time.date(tx.now) <= was.last_day
      and now == SavedNotice { ..was, answer: now.answer }
      and now.answer is some(answer)
      and not answer.is_blank()
  })
}

// So whoever holds a permit that has an open notice has as many days, from when it became theirs,
// as it gave when it was served.
pub fn go_with_their_permits(before: State, after: State, tx: Tx) -> Bool {
  today = time.date(tx.now)
  after.permits.all_changes(before.permits, (id, _, _) => {
    if not is_sold(before, after, id) { return true }
    old_row = before.notices.get(id) else return true
    was = access.read_as_author(before, tx, old_row) else return false
    now = access.read_as_author(before, tx, after.notices.get(id) else return false)
      else return false
    began = was.sold_on else was.served_on
    now == SavedNotice { ..was, last_day: now.last_day, answer: none, sold_on: today }
      and now.last_day.day_number() - today.day_number()
        == was.last_day.day_number() - began.day_number()
  })
}

pub fn pin_their_permits(before: State, after: State) -> Bool {
  after.permits.all_changes(before.permits, (id, old_permit, new_permit) => {
    (some(was), some(now)) = (old_permit, new_permit) else return true
    not after.notices.has(id) or (not now.is_closed and now.volume == was.volume)
  })
}

pub fn are_filed_as_they_end(before: State, after: State, tx: Tx) -> Bool {
  is_filed = after.notices.all_changes(before.notices, (id, _, new_notice) => {
    new_notice is not none
      or after.past_notices.count_under(id) > before.past_notices.count_under(id)
  })

  is_filed and after.past_notices.all_changes(before.past_notices, (key, old_past, new_past) => {
    if old_past is not none { return true }
    (some(open_row), some(past_row)) = (before.notices.get(key.0), new_past) else return false
    past = access.read_as_author(before, tx, past_row) else return false
    access.read_as_author(before, tx, open_row) == past.notice
      and past.notice.id == key.1
      and past.ended_on == time.date(tx.now)
      and past.reversal is none
      and not after.notices.has(key.0)
  })
}

pub fn bound_their_reclaims(before: State, after: State, tx: Tx) -> Bool {
  after.past_notices.all_changes(before.past_notices, (_, old_past, new_past) => {
    (none, some(row)) = (old_past, new_past) else return true
    past = access.read_as_author(before, tx, row) else return false
    :reclaimed(taken) = past.ending else return true
    taken <= past.notice.amount and time.date(tx.now) > past.notice.last_day
  })
}

// So whatever a holder has used since they got a notice counts, and the lapse is a recent one.
pub fn are_fresh_and_unexcused_at_reclaim(before: State, after: State, tx: Tx) -> Bool {
  today = time.date(tx.now)
  after.past_notices.all_changes(before.past_notices, ((id, _), old_past, new_past) => {
    (none, some(row)) = (old_past, new_past) else return true
    past = access.read_as_author(before, tx, row) else return false
    if past.ending is not :reclaimed(_) { return true }
    began = past.notice.sold_on else past.notice.served_on
    today.day_number() - past.notice.last_day.day_number() <= 365
      and not has_excuse_in(after, id, began.year, today.year)
  })
}

fn has_excuse_in(db: State, id: Str, first: Int, last: Int) -> Bool {
  claim result == any year in first..=last { db.excuses.row((id, year)) is not none }

  for year in first..=last {
    if db.excuses.has((id, year)) { return true }
  }

  false
}

pub fn change_only_by_one_reversal(before: State, after: State, tx: Tx) -> Bool {
  after.past_notices.all_changes(before.past_notices, ((id, _), old_past, new_past) => {
    old_row = old_past else return true
    was = access.read_as_author(before, tx, old_row) else return false
    now = access.read_as_author(before, tx, new_past else return false) else return false
    was.ending is :reclaimed(_)
      and was.reversal is none
      and now == SavedPastNotice { ..was, reversal: now.reversal }
      and not before.notices.has(id)
  })
}

// Whether this is all that has happened to a closed permit: it has got water back, and has been
// reopened just if the reclaim that closed it was reversed.
pub fn is_reversal(before: State, after: State, id: Str, was: Permit, now: Permit) -> Bool {
  reopens = was.closed_by is some(notice_id)
    and after.past_notices.get((id, notice_id)) != before.past_notices.get((id, notice_id))
  Permit { volume, reclaimed, is_closed, closed_by, .. } = was
  now.reclaimed < reclaimed
    and Permit { ..now, volume, reclaimed, is_closed, closed_by } == was
    and if reopens { not now.is_closed } else { now.is_closed and now.closed_by == closed_by }
}

// A permit's total reclaimed moves only with one of its past notices, and by just what that takes
// or returns. Its volume then moves by as much the other way.
pub fn account_for_reclaimed_water(before: State, after: State, tx: Tx) -> Bool {
  has_cause = after.permits.all_changes(before.permits, (id, old_permit, new_permit) => {
    (new_permit?.reclaimed else 0) == (old_permit?.reclaimed else 0)
      or not after.past_notices.all_changes(before.past_notices, (key, _, _) => key.0 != id)
  })

  has_cause and after.past_notices.all_changes(before.past_notices, (key, old_past, new_past) => {
    (some(was), some(now)) = (before.permits.get(key.0), after.permits.get(key.0)) else return false
    taken = stands_taken(before, tx, new_past) - stands_taken(before, tx, old_past)
    now.reclaimed == was.reclaimed + taken
      and (taken == 0 or now.volume == was.volume - taken)
      and after.past_notices.all_changes(
        before.past_notices,
        (other, _, _) => other.0 != key.0 or other == key,
      )
  })
}

fn stands_taken(db: State, tx: Tx, row: Private<SavedPastNotice>?) -> AcreFeet {
  past = access.read_as_author(db, tx, row else return 0) else return 0
  if past.ending is :reclaimed(taken) and past.reversal is none { taken } else { 0 }
}

// Whatever else moves a volume is a correction.
pub fn leave_only_corrections(before: State, after: State, tx: Tx) -> Bool {
  after.permits.all_changes(before.permits, (id, old_permit, new_permit) => {
    (some(was), some(now)) = (old_permit, new_permit) else return true
    if now.volume == was.volume or now.reclaimed != was.reclaimed { return true }
    not before.notices.has(id)
      and after.history.all_changes(before.history, (key, _, new_event) => {
        row = new_event else return true
        key.0 != id
          or (access.read_as_author(before, tx, row) is some(event) and not event.note.is_blank())
      })
  })
}
