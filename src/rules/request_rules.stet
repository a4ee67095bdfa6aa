// The rules about making a request and ending it. `State.rules` runs them.
import time
import server/backend { Tx }
import ../access
import ../records { SavedRequest }
import ../state { State }
import ./author

pub fn keep(before: State, after: State, edit tx: Tx) {
  kept_authors = tx.keeps_rule(
    "only its holder makes a request, and only an officer answers",
    go_from_holder_to_officer(before, after, tx),
  )
  proved require kept_authors

  kept_answered = tx.keeps_rule(
    "an officer ends a request only by excusing its year, or declining with a reason",
    end_in_excuse_or_reason(before, after, tx),
  )
  proved require kept_answered

  kept_dated =
    tx.keeps_rule("a request has the day on which it was made", are_dated(before, after, tx))
  proved require kept_dated
}

fn go_from_holder_to_officer(before: State, after: State, tx: Tx) -> Bool {
  after.requests.all_changes(before.requests, ((id, _), old_request, new_request) => {
    is_holder = author.is_holder(before, tx, id)
    row = new_request else return is_holder or author.is_officer(tx)
    request = access.read_as_author(before, tx, row) else return false
    if request.refusal is none { return is_holder }
    asked = old_request else return false
    author.is_another_officer(before, tx, id)
      and access.read_as_author(before, tx, asked) == SavedRequest { ..request, refusal: none }
  })
}

fn end_in_excuse_or_reason(before: State, after: State, tx: Tx) -> Bool {
  after.requests.all_changes(before.requests, (key, _, new_request) => {
    if author.is_holder(before, tx, key.0) { return true }
    row = new_request else return after.excuses.has(key)
    access.read_as_author(before, tx, row)?.refusal is some(reason) and not reason.is_blank()
  })
}

fn are_dated(before: State, after: State, tx: Tx) -> Bool {
  after.requests.all_changes(before.requests, (_, _, new_request) => {
    row = new_request else return true
    access.read_as_author(before, tx, row) is some(request)
      and (request.refusal is not none or request.asked_on == time.date(tx.now))
  })
}
