// Limits how often a holder changes a permit, since each change stops an officer's next decision.
import calls
import time
import server/backend { Tx }
import ./state { State }

const changes_a_day = 300

// `State.rules` refuses any change by a permit's holder that doesn't call this.
pub fn count_change(edit db: State, tx: Tx, permit_id: Str) {
  claim fails
    == (((old db).daily_changes.row((permit_id, tx.user_id, time.date(tx.now))) else 0) >= 300)

  today = time.date(tx.now)
  so_far = db.daily_changes.get((permit_id, tx.user_id, today)) else 0
  if so_far >= changes_a_day {
    fail calls.invalid(
      "You've made {changes_a_day} changes to this permit today, which is the limit. "
        + "You can go on after midnight UTC, when {time.date(tx.now + 24h)} begins."
    )
  }

  db.daily_changes.put((permit_id, tx.user_id, today), so_far + 1)
}
