// The notice that a holder is given before any water is reclaimed. Days go by UTC.
import time
import ./lapse { Standing }
import ./units { Volume }
import ./years { Note, YearRecord, Years }

// How many days from today a notice's last day may be.
pub const fewest_days = 60
pub const most_days = 365

// `note` is the officer's reason. `sold_on` is when the permit last changed hands under it.
pub data Notice {
  id: Text,
  served_on: time.Date,
  amount: Volume,
  last_day: time.Date,
  note: Note,
  answer: Note?,
  sold_on: time.Date?,
}

// A new holder gets the notice's whole time, from the day of the sale.
pub fn Notice.last_day_if_sold(self, today: time.Date) -> time.Date {
  claim result.day_number() - today.day_number()
    == @last_day.day_number() - (@sold_on else @served_on).day_number()

  days = @last_day.day_number() - (@sold_on else @served_on).day_number()
  today.plus_days(days) else panic("the calendar lasts another year")
}

// What a list needs of an open notice. `is_over` says that its last day has ended.
pub data NoticeInBrief { amount: Volume, last_day: time.Date, is_over: Bool }

pub type Taken = Volume where it > 0

// Only an earlier release ended a notice as `transferred`.
pub type Ending = withdrawn | closed | transferred | reclaimed(taken: Taken)

pub data Reversal { reversed_on: time.Date, note: Note }

// `note` is the reason for its ending. Only one that ended in a reclaim can have a reversal.
pub data PastNotice {
  key id: Text,
  notice: Notice,
  ending: Ending,
  ended_on: time.Date,
  note: Note,
  reversal: Reversal?,
}

pub fn would_take(named: Volume, standing: Standing) -> Volume { min(named, standing.lapsing) }

// The volume that a reclaim would leave.
pub fn would_leave(named: Volume, volume: Volume, years: Years) -> Volume {
  volume - would_take(named, years.standing(volume))
}

// The volume that reversing a reclaim would bring, or none if that's more than a permit can have.
pub fn would_restore(taken: Volume, volume: Volume) -> Volume? { Volume.of(volume + taken) }

// What can keep a notice's water from being reclaimed.
pub table Obstacle | label: Str             | message: Str {
  time_to_answer   | "Not yet"              | "The holder still has time to answer."
  request_waiting  | "A request is waiting" | "A request that was made in time is still waiting."
  nothing_lapsing  | "Nothing is lapsing"   | "Nothing is lapsing."
}

// Returns none if it can be reclaimed now.
pub fn obstacle(notice: NoticeInBrief, volume: Volume, years: Years) -> Obstacle? {
  claim (result is none)
    == (notice.is_over
      and years.standing(volume).lapsing > 0
      and not holds_up(years.current, notice.last_day)
      and every record in years.past { not holds_up(record, notice.last_day) })

  if not notice.is_over { return :time_to_answer }
  if years.all().any(record => holds_up(record, notice.last_day)) { return :request_waiting }
  if years.standing(volume).lapsing == 0 { return :nothing_lapsing }
  none
}

fn holds_up(record: YearRecord, last_day: time.Date) -> Bool {
  is_late = record.request?.asked_on is some(day) and day > last_day
  record.is_waiting() and not is_late
}
