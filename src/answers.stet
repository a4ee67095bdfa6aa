// A holder answers a notice in writing, until its last day ends.
import calls { Edit }
import time
import server/backend { Tx, User }
import server/private_rows { Private }
import ../share/years { Note }
import ./access
import ./daily_limit
import ./history
import ./notices
import ./on_record
import ./records { SavedNotice }
import ./state { State }

// Gives the answer, or changes it. `notice_id` keeps it from landing on a later notice.
export mutation save(
  user: User,
  edit db: State,
  edit tx: Tx,
  permit_id: Text,
  notice_id: Text,
  change: Edit<Note?>,
) -> Note? {
  // What's saved is what was typed, and only over the notice and the answer that the holder saw.
  claim if succeeds {
    on_record.inside((old db).notices.row(permit_id)) is some(was)
      and was.id == notice_id
      and change.over(was.answer) == result
      and on_record.inside(db.notices.row(permit_id)) == SavedNotice { ..was, answer: result }
      and time.date(tx.now) <= was.last_day
  }

  claim if succeeds { result is some(saved) and not saved.is_blank() }
  claim if succeeds { db.notices.differs_only_at((old db).notices, permit_id) }

  claim on_record.has_same_figures(db, old db)

  opened = access.open_to(:answer, db, user, tx, permit_id)
  notice = notices.required_on(db, opened)
  if notice.id != notice_id {
    fail calls.invalid("That notice has ended, and there's a new one.")
  }

  if time.date(tx.now) > notice.last_day {
    fail calls.invalid("The last day to answer was {notice.last_day}.")
  }

  missing = calls.invalid("Write your answer.")
  answer = change.over(notice.answer) else fail missing
  if answer.is_blank() { fail missing }
  if answer == notice.answer { return answer }

  daily_limit.count_change(edit db, tx, opened.id)
  db.notices.put(opened.id, Private(opened.id, SavedNotice { ..notice, answer }))
  what = if notice.answer is none {
    "Answered the notice"
  } else {
    "Changed the answer to the notice"
  }

  history.record(edit db, edit tx, opened.id, what, note: answer)
  answer
}
