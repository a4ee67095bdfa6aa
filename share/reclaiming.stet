// The notice that a holder is given before any water is reclaimed. Days go by UTC.
import time
import ./lapse { Standing }
import ./units { Volume }
import ./years { Note }

// How many days from today a notice's last day may be.
pub const fewest_days = 60
pub const most_days = 365

// `note` is the officer's reason.
pub data Notice {
  id: Text,
  served_on: time.Date,
  amount: Volume,
  last_day: time.Date,
  note: Note,
  answer: Note?,
}

// What a list needs of an open notice. `is_over` says that its last day has ended.
pub data NoticeInBrief { amount: Volume, last_day: time.Date, is_over: Bool }

pub type Ending = withdrawn | closed | transferred

// `note` is the reason for its ending.
pub data PastNotice { notice: Notice, ending: Ending, ended_on: time.Date, note: Note }

pub fn would_take(named: Volume, standing: Standing) -> Volume { min(named, standing.lapsing) }
