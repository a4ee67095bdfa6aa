// The rules about a permit's history, and how fast a holder can add to it. `State.rules` runs them.
import time
import server/backend { Tx }
import server/store
import ../access
import ../state { State }
import ./author

pub fn keep(before: State, after: State, edit tx: Tx) {
  kept_recorded =
    tx.keeps_rule("every change to a permit is in its history", records_every_change(before, after))
  proved require kept_recorded

  kept_causes = tx.keeps_rule(
    "every entry in a permit's history comes with a change to that permit",
    records_only_changes(before, after),
  )
  proved require kept_causes

  kept_signed =
    tx.keeps_rule("an event says who made the change, and when", is_signed(before, after, tx))
  proved require kept_signed

  kept_limit = tx.keeps_rule(
    "a holder's changes are counted, up to 300 a day",
    is_within_daily_limit(before, after, tx),
  )
  proved require kept_limit
}

fn records_every_change(before: State, after: State) -> Bool {
  State { permits, reports, findings, excuses, requests, notices, past_notices, .. } = after
  permits.all_changes(before.permits, (id, _, _) => has_grown(before, after, id))
    and reports.all_changes(before.reports, ((id, _), _, _) => has_grown(before, after, id))
    and findings.all_changes(before.findings, ((id, _), _, _) => has_grown(before, after, id))
    and excuses.all_changes(before.excuses, ((id, _), _, _) => has_grown(before, after, id))
    and requests.all_changes(before.requests, ((id, _), _, _) => has_grown(before, after, id))
    and notices.all_changes(before.notices, (id, _, _) => has_grown(before, after, id))
    and past_notices.all_changes(before.past_notices, ((id, _), _, _) => {
      has_grown(before, after, id)
    })
}

fn has_grown(before: State, after: State, permit_id: Str) -> Bool {
  after.history.count_under(permit_id) > before.history.count_under(permit_id)
}

fn records_only_changes(before: State, after: State) -> Bool {
  after.history.all_changes(before.history, ((id, _), _, _) => {
    after.permits.get(id) != before.permits.get(id)
      or has_changed_under(id, after.excuses, before.excuses)
      or has_changed_under(id, after.reports, before.reports)
      or has_changed_under(id, after.findings, before.findings)
      or has_changed_under(id, after.requests, before.requests)
      or after.notices.get(id) != before.notices.get(id)
  })
}

// Counting first spares a drought from searching all of its changes once for each permit.
fn has_changed_under<T: Copy + Owned + Equal>(
  permit_id: Str,
  after: store.Table<(Text, Int), T>,
  before: store.Table<(Text, Int), T>,
) -> Bool {
  after.count_under(permit_id) != before.count_under(permit_id)
    or not after.all_changes(before, ((id, _), _, _) => id != permit_id)
}

fn is_signed(before: State, after: State, tx: Tx) -> Bool {
  after.history.all_changes(before.history, (_, _, new_event) => {
    row = new_event else return true
    access.read_as_author(before, tx, row) is some(event)
      and event.author_id == tx.user_id
      and event.at == tx.now
  })
}

fn is_within_daily_limit(before: State, after: State, tx: Tx) -> Bool {
  today = time.date(tx.now)
  is_counted = after.history.all_changes(before.history, ((id, _), _, _) => {
    not author.is_holder(before, tx, id) or has_counted(before, after, (id, tx.user_id, today))
  })

  is_counted and after.daily_changes.all_changes(before.daily_changes, (key, _, _) => {
    (id, holder_id, day) = key
    (holder_id, day) == (tx.user_id, today)
      and author.is_holder(before, tx, id)
      and has_counted(before, after, key)
  })
}

fn has_counted(before: State, after: State, key: (Text, Text, time.Date)) -> Bool {
  added = after.history.count_under(key.0) - before.history.count_under(key.0)
  after.daily_changes.get(key) is some(count)
    and count == (before.daily_changes.get(key) else 0) + added
    and count <= 300
}
