// Officers serve a notice before they reclaim water, and can withdraw it. It goes with a permit
// that's sold.
import calls { Seen }
import time
import server/backend { After, Staff, Tx, User }
import server/private_rows { Private }
import ../share/reclaiming { Ending, fewest_days, most_days }
import ../share/units { Volume }
import ../share/volumes { acre_feet }
import ../share/years { Note }
import ./access { OpenPermit }
import ./decisions
import ./history
import ./history { Version }
import ./ledger
import ./mail_settings
import ./notice_mail
import ./on_record
import ./records { SavedNotice, SavedPastNotice }
import ./state { State }

// Checking the mail settings needs a port, so Serving's `save` is the transaction.
export mutation serve(
  _: Staff,
  seen: Seen<Version>,
  amount: Volume,
  last_day: time.Date,
  note: Note,
) -> After<Serving, ()> {
  mail_settings.check_can_send()
  After(Serving { seen, amount, last_day, note })
}

data Serving { seen: Seen<Version>, amount: Volume, last_day: time.Date, note: Note }

Serving is backend.Change {
  fn save(self, staff: Staff, edit db: State, edit tx: Tx) {
    open_notice(staff, edit db, edit tx, @seen, @amount, @last_day, @note)
  }
}

fn open_notice(
  staff: Staff,
  edit db: State,
  edit tx: Tx,
  seen: Seen<Version>,
  amount: Volume,
  last_day: time.Date,
  note: Note,
) {
  claim if succeeds { history.is_latest(old db, tx.now, seen.value) }

  // It's saved as it was typed, and names no more than is lapsing.
  spec id = seen.value.permit_id
  claim if succeeds {
    on_record.inside(db.notices.row(id)) is some(saved)
      and (saved.amount, saved.last_day, saved.note) == (amount, last_day, note)
      and not note.is_blank()
      and db.permits.row(id) is some(permit)
      and 0 < amount <= on_record.standing(old db, id, permit, tx.now).lapsing
  }

  claim on_record.has_same_figures(db, old db)

  opened = decisions.open(:decide, db, User.of_staff(staff), tx, seen)
  if db.notices.has(opened.id) {
    fail calls.invalid("This permit already has an open notice.")
  }

  today = time.date(tx.now)
  if db.excuses.has((opened.id, today.year)) {
    fail calls.invalid("No notice can be served while {today.year} is excused.")
  }

  check_amount(amount, ledger.standing_of(db, opened, tx.now).lapsing)
  check_last_day(last_day, today)
  decisions.check_reason(note)

  notice = SavedNotice { id: tx.new_id(), served_on: today, amount, last_day, note }
  spec served = notice
  db.notices.insert(opened.id, Private(opened.id, notice))
  prove on_record.inside(db.notices.row(opened.id)) == served
  history.record(edit db, edit tx, opened.id, describe(notice), note: note)
  notice_mail.tell_holder(edit tx, opened, :served(last_day), amount, note)
}

fn describe(notice: SavedNotice) -> Text {
  "Served a notice for {acre_feet(notice.amount)}, with {notice.last_day} as its last day"
}

fn check_last_day(last_day: time.Date, today: time.Date) {
  claim succeeds == (60 <= last_day.day_number() - today.day_number() <= 365)

  if not (fewest_days <= last_day.day_number() - today.day_number() <= most_days) {
    fail calls.invalid(
      "Choose a day {fewest_days} to {most_days} days from today.",
      field: "last_day",
    )
  }
}

fn check_amount(amount: Volume, lapsing: Volume) {
  if lapsing == 0 { fail calls.invalid("Nothing is lapsing.") }
  if amount == 0 or amount > lapsing {
    fail calls.invalid(
      "Enter more than 0, and at most the {acre_feet(lapsing)} lapsing.",
      field: "amount",
    )
  }
}

export mutation withdraw(
  staff: Staff,
  edit db: State,
  edit tx: Tx,
  seen: Seen<Version>,
  note: Note,
) {
  claim if succeeds { history.is_latest(old db, tx.now, seen.value) }
  claim if succeeds {
    db.notices.row(seen.value.permit_id) is none and not note.is_blank()
  }

  claim on_record.has_same_figures(db, old db)

  opened = decisions.open(:decide, db, User.of_staff(staff), tx, seen)
  notice = required_on(db, opened)
  decisions.check_reason(note)

  end(edit db, tx, opened, :withdrawn, note)
  what = "Withdrew the notice for {acre_feet(notice.amount)}"
  history.record(edit db, edit tx, opened.id, what, note: note)
  notice_mail.tell_holder(edit tx, opened, :withdrawn, notice.amount, note)
}

pub fn required_on(db: State, opened: OpenPermit) -> SavedNotice {
  opened.read(db.notices.get(opened.id) else fail none_open())
}

pub fn none_open() -> calls.CallError { calls.invalid("This permit has no open notice.") }

// Gives the open notice to the permit's new holder, with its whole time and no answer, and mails
// them. `opened` is the permit as the sale left it. Returns the new last day.
pub fn pass_on(edit db: State, edit tx: Tx, opened: OpenPermit) -> time.Date {
  claim if succeeds { on_record.is_passed_on(old db, db, opened.id, tx.now) }

  (notice, today) = (required_on(db, opened), time.date(tx.now))
  last_day = ledger.notice_from_saved(notice).last_day_if_sold(today)
  passed = SavedNotice { ..notice, last_day, answer: none, sold_on: today }
  spec saved = passed
  db.notices.put(opened.id, Private(opened.id, passed))
  prove on_record.inside(db.notices.row(opened.id)) == saved
  notice_mail.tell_holder(edit tx, opened, :passed_on(last_day), notice.amount, notice.note)
  last_day
}

// Moves the permit's open notice, if it has one, to its past ones.
pub fn end(edit db: State, tx: Tx, opened: OpenPermit, ending: Ending, note: Note) {
  claim if on_record.inside((old db).notices.row(opened.id)) is some(was) {
    on_record.inside(db.past_notices.row((opened.id, was.id)))
      == SavedPastNotice { notice: was, ending, ended_on: time.date(tx.now), note }
  }

  notice = opened.read(db.notices.get(opened.id) else return)
  past = SavedPastNotice { notice, ending, ended_on: time.date(tx.now), note }
  db.past_notices.insert((opened.id, notice.id), Private(opened.id, past))
  db.notices.remove(opened.id)
}

// For the history's entry about a change that ends any open notice as it goes.
pub fn remark_on_ending(db: State, opened: OpenPermit) -> Str {
  if db.notices.has(opened.id) { ", which ended the notice" } else { "" }
}
