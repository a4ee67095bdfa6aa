// Once a notice's time has run, an officer reclaims the water that's still lapsing. That can be
// reversed, as after an appeal.
import calls { Seen }
import time
import server/backend { Staff, Tx, User }
import server/private_rows { Private }
import ../share/reclaiming { would_take }
import ../share/units { Volume }
import ../share/volumes { acre_feet, figure }
import ../share/years { Note }
import ./decisions
import ./history
import ./history { Version }
import ./ledger
import ./notice_mail
import ./notices
import ./on_record
import ./records { Permit, SavedPastNotice, SavedReversal }
import ./state { State }

export mutation reclaim(
  staff: Staff,
  edit db: State,
  edit tx: Tx,
  seen: Seen<Version>,
  note: Note,
) {
  claim if succeeds {
    history.is_latest(old db, tx.now, seen.value) and not note.is_blank()
  }

  claim on_record.has_same_years(db, old db)

  // It takes the lesser of the notice's amount and what's lapsing, and closes what it empties.
  spec id = seen.value.permit_id
  claim if succeeds {
    on_record.notice(old db, id) is some(served)
      and (old db).permits.row(id) is some(was)
      and db.permits.row(id) is some(now)
      and was.volume - now.volume
        == min(served.amount, on_record.standing(old db, id, was, tx.now).lapsing)
      and now.is_closed == (now.volume == 0)
      and (not now.is_closed or now.closed_by == served.id)
      and db.notices.row(id) is none
  }

  // No request that was made by the end of the last day was waiting.
  claim if succeeds
      and on_record.notice(old db, id) is some(served)
      and db.permits.row(id) is some(permit) {
    every year in permit.first_year..=time.date(tx.now).year {
      if on_record.inside(db.requests.row((id, year))) is some(request)
          and request.refusal is none {
        request.asked_on is some(day) and day > served.last_day
      }
    }
  }

  opened = decisions.open(:decide, db, User.of_staff(staff), tx, seen)
  notice = ledger.open_notice_of(db, opened, tx.now) else fail notices.none_open()
  (permit, years, brief) = (opened.permit, ledger.years_of(db, opened, tx.now), notice.in_brief())
  if reclaiming.obstacle(brief, permit.volume, years) is some(obstacle) {
    fail calls.invalid(obstacle.message())
  }

  prove every year in permit.first_year..years.current.year {
    years.past[year - permit.first_year] == on_record.record(db, opened.id, year)
  }

  decisions.check_reason(note)

  taken = would_take(brief, years.standing(permit.volume))
  left = permit.volume - taken
  notices.end(edit db, tx, opened, :reclaimed(taken), note)
  db.permits.put(opened.id, Permit {
    ..permit,
    volume: left,
    reclaimed: permit.reclaimed + taken,
    is_closed: left == 0,
    closed_by: if left == 0 { notice.served.id } else { none },
  })

  outcome = if left == 0 { "closed the permit" } else { "left {figure(left)}" }
  history.record(
    edit db,
    edit tx,
    opened.id,
    "Reclaimed {acre_feet(taken)}, which {outcome}",
    note: note,
  )
  notice_mail.tell_holder(edit tx, opened, :reclaimed(left), taken, note)
}

// A closed permit gets its water back too, but is reopened only if this reclaim closed it.
export mutation reverse(
  staff: Staff,
  edit db: State,
  edit tx: Tx,
  seen: Seen<Version>,
  notice_id: Text,
  note: Note,
) {
  claim if succeeds {
    history.is_latest(old db, tx.now, seen.value) and not note.is_blank()
  }

  claim on_record.has_same_years(db, old db) and identical(db.notices, (old db).notices)

  spec id = seen.value.permit_id
  claim if succeeds {
    on_record.inside((old db).past_notices.row((id, notice_id)))?.ending is some(:reclaimed(taken))
      and (old db).permits.row(id) is some(was)
      and db.permits.row(id) is some(now)
      and now.volume == was.volume + taken
      and now.is_closed == (was.is_closed and was.closed_by != notice_id)
  }

  opened = decisions.open(:reverse, db, User.of_staff(staff), tx, seen)
  (permit, missing) = (opened.permit, calls.invalid("This permit has no such reclaim."))
  past = opened.read(db.past_notices.get((opened.id, notice_id)) else fail missing)
  :reclaimed(taken) = past.ending else fail missing
  if past.reversal is not none {
    fail calls.invalid("That reclaim has already been reversed.")
  }

  if db.notices.has(opened.id) {
    fail calls.invalid("A reclaim can't be reversed while a notice is open.")
  }

  volume = Volume.of(permit.volume + taken)
    else fail calls.invalid("That would take the volume past 1,000,000,000 acre-feet.")
  decisions.check_reason(note)

  reversal = SavedReversal { reversed_on: time.date(tx.now), note }
  spec reversed = SavedPastNotice { ..past, reversal }
  db.past_notices.put((opened.id, notice_id), Private(opened.id, SavedPastNotice {
    ..past,
    reversal,
  }))

  prove on_record.inside(db.past_notices.row((opened.id, notice_id))) == reversed

  reopens = permit.closed_by == notice_id
  is_closed = permit.is_closed and not reopens
  db.permits.put(opened.id, Permit {
    ..permit,
    volume,
    reclaimed: permit.reclaimed - taken,
    is_closed,
    closed_by: if reopens { none } else { permit.closed_by },
  })

  outcome = if reopens { ", which reopened the permit" } else { "" }
  what = "Reversed the reclaim of {acre_feet(taken)} on {past.ended_on}{outcome}"
  history.record(edit db, edit tx, opened.id, what, note: note)
  notice_mail.tell_holder(edit tx, opened, :reversed(volume, is_closed), taken, note)
}
