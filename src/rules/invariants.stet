// How the rows have to agree with one another. `State.invariants` runs these.
import server/private_rows { Private }
import ../state { State }

pub fn holders_have_accounts(before: State, after: State) -> Bool {
  State { names, permits, .. } = after
  permits.all_new_values(before.permits, permit => permit.holder_id, id => names.has(id))
    and names.all_changes(before.names, (id, _, _) => {
      names.has(id) or permits.count_by(it => it.holder, id) == 0
    })
}

pub fn rows_are_in_their_permits_years(before: State, after: State) -> Bool {
  after.reports.all_changes(before.reports, (key, _, row) => has_year(after, key, row))
    and after.findings.all_changes(before.findings, (key, _, row) => has_year(after, key, row))
    and after.excuses.all_changes(before.excuses, (key, _, row) => has_year(after, key, row))
    and after.requests.all_changes(before.requests, (key, _, row) => has_year(after, key, row))
    and after.permits.all_changes(before.permits, (id, old_permit, new_permit) => {
      first_year = new_permit?.first_year else return false

      // Its rows are new too, so they're tested above.
      was = old_permit?.first_year else return true
      first_year <= was or not after.has_rows_before(id, first_year)
    })
}

fn has_year<T>(db: State, key: (Text, Int), row: Private<T>?) -> Bool {
  (id, year) = key
  owner = row?.owner else return true
  owner == id and db.permits.get(id) is some(permit) and year >= permit.first_year
}

pub fn events_are_private(before: State, after: State) -> Bool {
  after.history.all_changes(before.history, ((id, _), _, row) => (row?.owner else id) == id)
}

pub fn notices_are_private(before: State, after: State) -> Bool {
  after.notices.all_changes(before.notices, (id, _, row) => (row?.owner else id) == id)
    and after.past_notices.all_changes(before.past_notices, ((id, _), _, row) => {
      (row?.owner else id) == id
    })
}

pub fn excuses_settle_requests(before: State, after: State) -> Bool {
  State { excuses, requests, .. } = after
  excuses.all_changes(before.excuses, (key, _, excuse) => excuse is none or not requests.has(key))
    and requests.all_changes(before.requests, (key, old_request, _) => {
      old_request is not none or not excuses.has(key)
    })
}
