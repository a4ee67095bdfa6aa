// The notice that a holder is given before any water is reclaimed. Days go by UTC.
import time
import ./lapse { Standing }
import ./units { Volume, Year }
import ./years { Note, YearRecord, Years }

// How many days from today a notice's last day may be.
pub const fewest_days = 60
pub const most_days = 365

// For how many days after its last day a notice can still take water.
pub const days_to_reclaim = 365

// `note` is the officer's reason. `sold_on` is when the permit last changed hands under it.
pub data Notice {
  id: Text,
  served_on: time.Date,
  amount: Volume,
  last_day: time.Date,
  note: Note,
  answer: Note?,
  sold_on: time.Date?,
}

// The day from which the present holder's time to answer runs, and the notice's years with it.
pub fn Notice.runs_from(self) -> time.Date { @sold_on else @served_on }

// A new holder gets the notice's whole time, from the day of the sale.
pub fn Notice.last_day_if_sold(self, today: time.Date) -> time.Date {
  claim result.day_number() - today.day_number()
    == @last_day.day_number() - (@sold_on else @served_on).day_number()

  days = @last_day.day_number() - @runs_from().day_number()
  today.plus_days(days) else panic("the calendar lasts another year")
}

// What can keep a notice's water from being reclaimed.
pub type Obstacle =
  | too_old
  | excused(year: Year)
  | time_to_answer
  | request_waiting
  | nothing_lapsing

// Under these a notice can take nothing, whatever its holder uses or reports.
pub type NoticeLimit = Obstacle where it is :too_old | :excused(_)

pub table Obstacle.label(self) -> Text {
  :too_old         => "Too old"
  :excused(year)   => "{year} is excused"
  :time_to_answer  => "Not yet"
  :request_waiting => "A request is waiting"
  :nothing_lapsing => "Nothing is lapsing"
}

pub table Obstacle.message(self) -> Text {
  :too_old         => "The notice is too old to take anything. Its last day was over {days_to_reclaim} days ago."
  :excused(year)   => "The notice can take nothing while {year} is excused."
  :time_to_answer  => "The holder still has time to answer."
  :request_waiting => "A request that was made in time is still waiting."
  :nothing_lapsing => "Nothing is lapsing."
}

// An open notice as it stands today. `is_over` says that its last day has ended.
pub data OpenNotice { served: Notice, is_over: Bool, barred_by: NoticeLimit? }

// The part of that which the figures go by. A list of permits is sent only this, since a reason and
// an answer for each could make it many times as large.
pub data NoticeInBrief {
  amount: Volume,
  last_day: time.Date,
  is_over: Bool,
  barred_by: NoticeLimit?,
}

pub fn OpenNotice.in_brief(self) -> NoticeInBrief {
  Notice { amount, last_day, .. } = @served
  NoticeInBrief { amount, last_day, is_over: @is_over, barred_by: @barred_by }
}

pub type Taken = Volume where it > 0

// Only an earlier release ended a notice as `transferred`.
pub type Ending = withdrawn | closed | transferred | reclaimed(taken: Taken)

pub data Reversal { reversed_on: time.Date, note: Note }

// `note` is the reason for its ending. Only one that ended in a reclaim can have a reversal.
pub data PastNotice {
  key id: Text,
  notice: Notice,
  ending: Ending,
  ended_on: time.Date,
  note: Note,
  reversal: Reversal?,
}

pub fn would_take(notice: NoticeInBrief, standing: Standing) -> Volume {
  if notice.barred_by is none { min(notice.amount, standing.lapsing) } else { 0 }
}

// The volume that a reclaim would leave.
pub fn would_leave(notice: NoticeInBrief, volume: Volume, years: Years) -> Volume {
  volume - would_take(notice, years.standing(volume))
}

// The volume that reversing a reclaim would bring, or none if that's more than a permit can have.
pub fn would_restore(taken: Volume, volume: Volume) -> Volume? { Volume.of(volume + taken) }

// Returns none if it can be reclaimed now.
pub fn obstacle(notice: NoticeInBrief, volume: Volume, years: Years) -> Obstacle? {
  claim (result is none)
    == (notice.is_over
      and notice.barred_by is none
      and years.standing(volume).lapsing > 0
      and not holds_up(years.current, notice.last_day)
      and every record in years.past { not holds_up(record, notice.last_day) })

  if notice.barred_by is some(limit) { return limit }
  if not notice.is_over { return :time_to_answer }
  if years.all().any(record => holds_up(record, notice.last_day)) { return :request_waiting }
  if years.standing(volume).lapsing == 0 { return :nothing_lapsing }
  none
}

fn holds_up(record: YearRecord, last_day: time.Date) -> Bool {
  is_late = record.request?.asked_on is some(day) and day > last_day
  record.is_waiting() and not is_late
}
