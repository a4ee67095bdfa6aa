// The rules about who changes a permit's years, and which of them can change. `State.rules` runs
// them.
import time
import server/backend { Tx }
import ../state { State }
import ./author

pub fn keep(before: State, after: State, edit tx: Tx) {
  kept_reports =
    tx.keeps_rule("only its holder reports on a permit", are_reported_by_holder(before, after, tx))
  proved require kept_reports

  kept_findings = tx.keeps_rule(
    "only an officer changes a finding, and never their own",
    get_findings_from_another_officer(before, after, tx),
  )
  proved require kept_findings

  kept_excuses = tx.keeps_rule(
    "only an officer excuses a year, and never their own",
    are_excused_by_another_officer(before, after, tx),
  )
  proved require kept_excuses

  kept_open_permit = tx.keeps_rule(
    "a closed permit's years don't change",
    change_only_on_open_permits(before, after),
  )
  proved require kept_open_permit

  kept_begun = tx.keeps_rule(
    "nothing is saved for a year that hasn't begun",
    change_only_once_begun(before, after, tx),
  )
  proved require kept_begun

  kept_ended = tx.keeps_rule(
    "a finding is for a year that has ended",
    get_findings_only_once_ended(before, after, tx),
  )
  proved require kept_ended
}

fn are_reported_by_holder(before: State, after: State, tx: Tx) -> Bool {
  after.reports.all_changes(before.reports, ((id, _), _, _) => author.is_holder(before, tx, id))
}

fn get_findings_from_another_officer(before: State, after: State, tx: Tx) -> Bool {
  after.findings.all_changes(before.findings, ((id, _), _, _) => {
    author.is_another_officer(before, tx, id)
  })
}

fn are_excused_by_another_officer(before: State, after: State, tx: Tx) -> Bool {
  after.excuses.all_changes(before.excuses, ((id, _), _, _) => {
    author.is_another_officer(before, tx, id)
  })
}

fn change_only_on_open_permits(before: State, after: State) -> Bool {
  after.reports.all_changes(before.reports, ((id, _), _, _) => before.is_open(id))
    and after.findings.all_changes(before.findings, ((id, _), _, _) => before.is_open(id))
    and after.excuses.all_changes(before.excuses, ((id, _), _, _) => before.is_open(id))
    and after.requests.all_changes(before.requests, ((id, _), _, _) => before.is_open(id))
}

fn change_only_once_begun(before: State, after: State, tx: Tx) -> Bool {
  this_year = time.date(tx.now).year
  after.reports.all_changes(before.reports, ((_, year), _, _) => year <= this_year)
    and after.excuses.all_changes(before.excuses, ((_, year), _, _) => year <= this_year)
    and after.requests.all_changes(before.requests, ((_, year), _, row) => {
      row is none or year <= this_year
    })
}

fn get_findings_only_once_ended(before: State, after: State, tx: Tx) -> Bool {
  this_year = time.date(tx.now).year
  after.findings.all_changes(before.findings, ((_, year), _, row) => {
    row is none or year < this_year
  })
}
