// What's known about each year of a permit.
import ./units { Volume, Year }

pub type Note = Text where it.char_count() <= 500, "Keep the note to 500 characters."

// `used` is the year's total, or its total so far.
pub data Report { used: Volume, note: Note = "" }

pub data YearRecord { key year: Year, report: Report? = none }

// `past` has every year from the permit's first to the last that has ended, oldest first.
pub data Years { past: List<YearRecord>, current: YearRecord }

pub fn YearRecord.used(self) -> Volume { @report?.used else 0 }

pub fn Years.all(self) -> List<YearRecord> { @past + [@current] }

pub fn Years.find(self, year: Year) -> YearRecord? { @all().first_where(it => it.year == year) }
