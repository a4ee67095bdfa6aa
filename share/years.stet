// What's known about each year of a permit.
import ./lapse
import ./lapse { Standing, YearOfUse, years_to_lapse }
import ./units { AcreFeet, Volume, Year }

pub type Note = Text where it.char_count() <= 500, "Keep the note to 500 characters."

// `used` is the year's total, or its total so far.
pub data Report { used: Volume, note: Note = "" }

pub type Reason = drought | conservation

pub table Reason.label(self) -> Str {
  :drought      => "Drought"
  :conservation => "Conservation"
}

pub data Excuse { reason: Reason, note: Note = "" }

// `refusal` is why an officer declined it, if one has.
pub data Request { reason: Reason, note: Note, refusal: Note? }

pub data YearRecord {
  key year: Year,
  report: Report? = none,
  excuse: Excuse? = none,
  request: Request? = none,
}

// `past` has every year from the permit's first to the last that has ended, oldest first.
pub data Years { past: List<YearRecord>, current: YearRecord }

pub fn YearRecord.used(self) -> Volume { @report?.used else 0 }

pub fn YearRecord.is_waiting(self) -> Bool { @request is some(request) and request.refusal is none }

fn YearRecord.of_use(self) -> YearOfUse {
  YearOfUse { year: @year, used: @used(), is_excused: @excuse is not none }
}

pub fn Years.all(self) -> List<YearRecord> { @past + [@current] }

pub fn Years.find(self, year: Year) -> YearRecord? { @all().first_where(it => it.year == year) }

pub fn Years.standing(self, volume: Volume) -> Standing {
  lapse.standing(volume, @past.map(it => it.of_use()), @current.of_use())
}

// What will be lapsing when this year ends, if its use comes to `total`.
pub fn Years.lapsing_at_year_end(self, volume: Volume, total: Volume) -> AcreFeet {
  planned = YearOfUse { ..@current.of_use(), used: total }
  outcome = lapse.standing(volume, @past.map(it => it.of_use()), planned)
  outcome.lapsing + outcome.at_risk
}

// What the standing would be if one year were excused, or weren't.
pub fn Years.standing_if(self, volume: Volume, year: Year, is_excused: Bool) -> Standing {
  var uses = @all().map(it => it.of_use())
  for edit it in uses {
    if it.year == year { it.is_excused = is_excused }
  }

  lapse.standing(volume, uses[..@past.size], uses[@past.size])
}

// The last five counted years that have ended, or as many as there have been.
pub fn Years.last_counted(self) -> List<YearRecord> {
  counted = @past.filter(it => it.excuse is none)
  counted[max(0, counted.size - years_to_lapse)..]
}

// `counted` is for the last five counted years, and `earlier` for those before them.
pub type YearRole = excused | current | counted | earlier

pub fn Years.role_of(self, record: YearRecord) -> YearRole {
  if record.excuse is not none { return :excused }
  if record.year == @current.year { return :current }
  if @last_counted().has(record) { :counted } else { :earlier }
}

// The years whose missing report may be making the permit look less used than it is.
pub fn Years.unreported(self) -> List<Year> {
  @last_counted().filter(it => it.report is none).map(it => it.year)
}

// For a permit that's all safe, the last year in which full use would keep it so.
pub fn Years.deadline(self, volume: Volume) -> Int {
  @current.year + years_to_lapse - lapse.years_since_full_use(volume, @all().map(it => it.of_use()))
}
