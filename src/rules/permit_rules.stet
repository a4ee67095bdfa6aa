// The rules about a permit's own row. `State.rules` runs them.
import server/backend { Tx }
import ../numbers
import ../records { Permit }
import ../state { State }
import ./author

pub fn keep(before: State, after: State, edit tx: Tx) {
  kept_authors = tx.keeps_rule(
    "only an officer changes a permit, and never their own",
    are_changed_by_another_officer(before, after, tx),
  )
  proved require kept_authors

  kept_on_file = tx.keeps_rule(
    "a permit is never deleted, and a closed one is only reopened or given water back",
    stay_on_file(before, after),
  )
  proved require kept_on_file

  kept_numbers = tx.keeps_rule(
    "a new number is plain, and looks like no other",
    get_plain_and_distinct_numbers(before, after),
  )
  proved require kept_numbers
}

fn are_changed_by_another_officer(before: State, after: State, tx: Tx) -> Bool {
  after.permits.all_changes(before.permits, (id, _, _) => {
    author.is_another_officer(before, tx, id) and author.is_another_officer(after, tx, id)
  })
}

fn stay_on_file(before: State, after: State) -> Bool {
  after.permits.all_changes(before.permits, (id, old_permit, new_permit) => {
    was = old_permit else return true
    now = new_permit else return false
    not was.is_closed
      or now == was
      or (was.closed_by is none and now == Permit { ..was, is_closed: false })
      or is_reversal(before, after, id, was, now)
  })
}

// Whether this is all that has happened to a closed permit: it has got water back, and has been
// reopened just if the reclaim that closed it was reversed.
fn is_reversal(before: State, after: State, id: Str, was: Permit, now: Permit) -> Bool {
  reopens = was.closed_by is some(notice_id)
    and after.past_notices.get((id, notice_id)) != before.past_notices.get((id, notice_id))
  Permit { volume, reclaimed, is_closed, closed_by, .. } = was
  now.reclaimed < reclaimed
    and Permit { ..now, volume, reclaimed, is_closed, closed_by } == was
    and if reopens { not now.is_closed } else { now.is_closed and now.closed_by == closed_by }
}

fn get_plain_and_distinct_numbers(before: State, after: State) -> Bool {
  after.permits.all_new_values(
    before.permits,
    permit => permit.number,
    number => {
      numbers.is_plain(number)
        and after.permits.count_by(it => it.look, numbers.look_of(number)) <= 1
    },
  )
}
