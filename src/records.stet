// The rows that the server saves. A form shows the message that follows each `where`.
import time
import ../share/reclaiming { Ending }
import ../share/units { AcreFeet, Volume, Year }
import ../share/years { Note, Reason }

pub type Name = Text
  where not it.is_blank() and it.char_count() <= 100, "Enter a name of up to 100 characters."

pub type PermitNumber = Text
  where not it.is_blank() and it.char_count() <= 30, "Enter a number of up to 30 characters."

// This allows just what a Volume does, but saved data needs it. saved/ has a permit's volume under
// this type, and `stet accept` would only drop it on our word that any AcreFeet is a Volume.
pub type YearlyVolume = Volume where it >= 0

// Only a reclaim can bring a permit's volume to 0, so an officer has to enter more.
pub type EnteredVolume = Volume where it > 0, "A permit's volume has to be more than 0."

pub data Permit {
  number: PermitNumber,
  holder_id: Text,
  place: Name,   // The farm, town or works that the water is for.
  source: Name,  // The river or creek that it's taken from.
  volume: YearlyVolume,
  first_year: Year,  // The ledger counts years from this one on.
  is_closed: Bool = false,
  reclaimed: AcreFeet = 0,  // What reclaims have taken, less what reversals have returned.
  closed_by: Text? = none,  // The id of the notice whose reclaim closed it, if one did.
} where if closed_by is none { volume > 0 } else { is_closed }

pub data SavedReport { used: Volume, note: Note = "" }
pub data SavedFinding { used: Volume, note: Note }
pub data SavedExcuse { reason: Reason, note: Note = "" }

// A request to excuse a year. It's waiting until it has a `refusal`, and goes if it's approved.
// `asked_on` is none for one from before there were notices.
pub data SavedRequest {
  reason: Reason,
  note: Note = "",
  refusal: Note? = none,
  asked_on: time.Date? = none,
}

// Its holder's time to answer runs from `sold_on` if the permit has changed hands under it, and
// otherwise from `served_on`.
pub data SavedNotice {
  id: Text,
  served_on: time.Date,
  amount: Volume,
  last_day: time.Date,
  note: Note,
  answer: Note? = none,
  sold_on: time.Date? = none,
}

pub data SavedReversal { reversed_on: time.Date, note: Note }

pub data SavedPastNotice {
  notice: SavedNotice,
  ending: Ending,
  ended_on: time.Date,
  note: Note,
  reversal: SavedReversal? = none,
}

// `what` is the sentence as it was written then, so it doesn't change when a name does.
pub data SavedEvent { author_id: Text, at: Moment, what: Text, note: Text }
