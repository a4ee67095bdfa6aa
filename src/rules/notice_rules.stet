// The rules about serving a notice, answering it and ending it. `State.rules` runs them.
import time
import server/backend { Tx }
import ../access
import ../records { SavedNotice }
import ../state { State }
import ./author

pub fn keep(before: State, after: State, edit tx: Tx) {
  kept_authors = tx.keeps_rule(
    "only an officer serves or ends a notice, and never their own",
    are_decided_by_another_officer(before, after, tx),
  )
  proved require kept_authors

  kept_fair_time =
    tx.keeps_rule("a notice gives 60 to 365 days to answer", give_fair_time(before, after, tx))
  proved require kept_fair_time

  kept_counted_year = tx.keeps_rule(
    "no notice is served in an excused year",
    are_served_in_counted_years(before, after, tx),
  )
  proved require kept_counted_year

  kept_open_permit =
    tx.keeps_rule("a closed permit gets no notice", are_on_open_permits(before, after))
  proved require kept_open_permit

  kept_answers = tx.keeps_rule(
    "an open notice changes only by a sale, or its holder's answer until its last day ends",
    change_only_by_timely_answer(before, after, tx),
  )
  proved require kept_answers

  kept_through_sales = tx.keeps_rule(
    "a notice goes with a permit that's sold, unanswered and with its whole time",
    go_with_their_permits(before, after, tx),
  )
  proved require kept_through_sales

  kept_pinned = tx.keeps_rule(
    "while a notice is open, its permit stays open and keeps its volume",
    pin_their_permits(before, after),
  )
  proved require kept_pinned

  kept_filed = tx.keeps_rule(
    "a notice ends once, and is kept as it was",
    are_filed_as_they_end(before, after, tx),
  )
  proved require kept_filed
}

fn are_decided_by_another_officer(before: State, after: State, tx: Tx) -> Bool {
  after.notices.all_changes(before.notices, (id, old_notice, new_notice) => {
    is_answer = old_notice is not none and new_notice is not none and not is_sold(before, after, id)
    is_answer or author.is_another_officer(before, tx, id)
  })
    and after.past_notices.all_changes(before.past_notices, ((id, _), _, _) => {
      author.is_another_officer(before, tx, id)
    })
}

fn is_sold(before: State, after: State, permit_id: Str) -> Bool {
  before.permits.get(permit_id) is some(was)
    and after.permits.get(permit_id)?.holder_id != was.holder_id
}

fn give_fair_time(before: State, after: State, tx: Tx) -> Bool {
  today = time.date(tx.now)
  after.notices.all_changes(before.notices, (_, old_notice, new_notice) => {
    (none, some(row)) = (old_notice, new_notice) else return true
    notice = access.read_as_author(before, tx, row) else return false
    notice.answer is none
      and notice.sold_on is none
      and notice.served_on == today
      and 60 <= notice.last_day.day_number() - today.day_number() <= 365
  })
}

fn are_served_in_counted_years(before: State, after: State, tx: Tx) -> Bool {
  after.notices.all_changes(before.notices, (id, old_notice, _) => {
    old_notice is not none or not after.excuses.has((id, time.date(tx.now).year))
  })
}

fn are_on_open_permits(before: State, after: State) -> Bool {
  after.notices.all_changes(before.notices, (id, _, _) => before.is_open(id))
}

// `go_with_their_permits` says what a sale does to one.
fn change_only_by_timely_answer(before: State, after: State, tx: Tx) -> Bool {
  after.notices.all_changes(before.notices, (id, old_notice, new_notice) => {
    (some(old_row), some(new_row)) = (old_notice, new_notice) else return true
    if is_sold(before, after, id) { return true }
    was = access.read_as_author(before, tx, old_row) else return false
    now = access.read_as_author(before, tx, new_row) else return false
    author.is_holder(before, tx, id)
      and time.date(tx.now) <= was.last_day
      and now == SavedNotice { ..was, answer: now.answer }
      and now.answer is some(answer)
      and not answer.is_blank()
  })
}

// So whoever holds a permit that has an open notice has as many days, from when it became theirs,
// as it gave when it was served.
fn go_with_their_permits(before: State, after: State, tx: Tx) -> Bool {
  today = time.date(tx.now)
  after.permits.all_changes(before.permits, (id, _, _) => {
    if not is_sold(before, after, id) { return true }
    old_row = before.notices.get(id) else return true
    was = access.read_as_author(before, tx, old_row) else return false
    now = access.read_as_author(before, tx, after.notices.get(id) else return false)
      else return false
    began = was.sold_on else was.served_on
    now == SavedNotice { ..was, last_day: now.last_day, answer: none, sold_on: today }
      and now.last_day.day_number() - today.day_number()
        == was.last_day.day_number() - began.day_number()
  })
}

fn pin_their_permits(before: State, after: State) -> Bool {
  after.permits.all_changes(before.permits, (id, old_permit, new_permit) => {
    (some(was), some(now)) = (old_permit, new_permit) else return true
    not after.notices.has(id) or (not now.is_closed and now.volume == was.volume)
  })
}

fn are_filed_as_they_end(before: State, after: State, tx: Tx) -> Bool {
  is_filed = after.notices.all_changes(before.notices, (id, _, new_notice) => {
    new_notice is not none
      or after.past_notices.count_under(id) > before.past_notices.count_under(id)
  })

  is_filed and after.past_notices.all_changes(before.past_notices, (key, old_past, new_past) => {
    if old_past is not none { return true }
    (some(open_row), some(past_row)) = (before.notices.get(key.0), new_past) else return false
    past = access.read_as_author(before, tx, past_row) else return false
    access.read_as_author(before, tx, open_row) == past.notice
      and past.notice.id == key.1
      and past.ended_on == time.date(tx.now)
      and past.reversal is none
      and not after.notices.has(key.0)
  })
}
