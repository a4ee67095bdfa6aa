// What's known about each year of a permit.
import time
import ./lapse
import ./lapse { Preview, Standing, YearOfUse, unused_years, years_to_lapse }
import ./units { AcreFeet, Volume, Year }

pub type Note = Text where it.char_count() <= 500, "Keep the note to 500 characters."

// `used` is the year's total, or its total so far.
pub data Report { used: Volume, note: Note = "" }

// The year's total as an officer found it. `note` is their reason.
pub data Finding { used: Volume, note: Note }

pub type Reason = drought | conservation

pub table Reason.label(self) -> Str {
  :drought      => "Drought"
  :conservation => "Conservation"
}

pub data Excuse { reason: Reason, note: Note = "" }

// `refusal` is why an officer declined it, if one has. `asked_on` is none for one from before there
// were notices.
pub data Request { reason: Reason, note: Note, refusal: Note?, asked_on: time.Date? }

pub data YearRecord {
  key year: Year,
  report: Report? = none,
  finding: Finding? = none,
  excuse: Excuse? = none,
  request: Request? = none,
}

// `past` has every year from the permit's first to the last that has ended, oldest first.
pub data Years { past: List<YearRecord>, current: YearRecord }

// The use that counts, if any is on record. Every figure has to come from this, and not from
// `report`.
pub fn YearRecord.total(self) -> Volume? {
  if @finding is some(finding) { finding.used } else { @report?.used }
}

pub fn YearRecord.used(self) -> Volume { @total() else 0 }

pub fn YearRecord.is_waiting(self) -> Bool { @request is some(request) and request.refusal is none }

pub fn YearRecord.of_use(self) -> YearOfUse {
  YearOfUse { year: @year, used: @used(), is_excused: @excuse is not none }
}

pub fn Years.all(self) -> List<YearRecord> { @past + [@current] }

pub fn Years.find(self, year: Year) -> YearRecord? { @all().first_where(it => it.year == year) }

pub fn Years.standing(self, volume: Volume) -> Standing {
  lapse.standing(volume, @past.map(it => it.of_use()), @current.of_use())
}

// What will be lapsing when this year ends, if its use comes to `total`.
pub fn Years.lapsing_at_year_end(self, volume: Volume, total: Volume) -> AcreFeet {
  planned = YearOfUse { ..@current.of_use(), used: total }
  outcome = lapse.standing(volume, @past.map(it => it.of_use()), planned)
  outcome.lapsing + outcome.at_risk
}

// What would change if one year were excused, or weren't.
pub fn Years.preview(self, volume: Volume, year: Year, is_excused: Bool) -> Preview {
  past = @past.map(it => it.of_use_if(year, is_excused))
  @compared_with(volume, past, @current.of_use_if(year, is_excused))
}

// What would change if a year that has ended had a finding of `found`, or had none.
pub fn Years.preview_finding(self, volume: Volume, year: Year, found: Volume?) -> Preview {
  @compared_with(volume, @past.map(it => it.of_use_if_found(year, found)), @current.of_use())
}

fn Years.compared_with(self, volume: Volume, past: [YearOfUse], current: YearOfUse) -> Preview {
  as_it_is = @past.map(it => it.of_use()) + [@current.of_use()]
  Preview {
    before: @standing(volume),
    after: lapse.standing(volume, past, current),
    setback: lapse.setback(volume, as_it_is, past + [current], @current.year),
  }
}

pub fn YearRecord.of_use_if(self, year: Year, is_excused: Bool) -> YearOfUse {
  if @year == year { YearOfUse { ..@of_use(), is_excused } } else { @of_use() }
}

pub fn YearRecord.of_use_if_found(self, year: Year, found: Volume?) -> YearOfUse {
  if @year != year { return @of_use() }
  YearRecord { ..self, finding: found.map(used => Finding { used, note: "" }) }.of_use()
}

// The years that the permit would have if its record began in `first_year`.
pub fn Years.starting_in(self, first_year: Year) -> Years {
  claim result.current == @current and result.past.size == max(0, @current.year - first_year)
  claim every i in 0..result.past.size {
    result.past[i]
      == (@past.get(@past.size - result.past.size + i) else YearRecord { year: first_year + i })
  }

  var past = List<YearRecord>()
  for year in first_year..@current.year {
    past.push(@past.get(@past.size - (@current.year - year)) else YearRecord { year })
  }

  Years { past, current: @current }
}

// The last five counted years that have ended, or as many as there have been.
pub fn Years.last_counted(self) -> List<YearRecord> {
  counted = @past.filter(it => it.excuse is none)
  counted[max(0, counted.size - years_to_lapse)..]
}

// `counted` is for the last five counted years, and `earlier` for those before them.
pub type YearRole = excused | current | counted | earlier

pub fn Years.role_of(self, record: YearRecord) -> YearRole {
  if record.excuse is not none { return :excused }
  if record.year == @current.year { return :current }
  if @last_counted().has(record) { :counted } else { :earlier }
}

// The years whose missing report may be making the permit look less used than it is.
pub fn Years.unreported(self) -> List<Year> {
  @last_counted().filter(it => it.total() is none).map(it => it.year)
}

// For a permit that's all safe, the last year in which full use would keep it so.
pub fn Years.deadline(self, volume: Volume) -> Int {
  @current.year + years_to_lapse - lapse.years_since_full_use(volume, @all().map(it => it.of_use()))
}

// ## What a holder relies on

// `later` is any years that follow this one. However little is used in them, nothing is lapsing
// until the deadline's year has ended. If none is excused or has full use, something is from then
// on.
pub proof fn deadline_is_the_last_safe_year(
  volume: Volume,
  years: Years,
  later: [YearOfUse],
  then: YearOfUse,
) {
  spec today = years.standing(volume)

  require volume > 0 and today.lapsing == 0 and today.at_risk == 0
  require years.past.size + later.size < Size.max_items()

  spec so_far = years.past.map(it => it.of_use()) + [years.current.of_use()]
  spec then_year = years.current.year + later.size + 1
  spec outcome = lapse.standing(volume, so_far + later, then)
  spec is_idle = every it in later + [then] { not it.is_excused and it.used < volume }
  claim years.deadline(volume) > years.current.year
  claim if then_year <= years.deadline(volume) { outcome.lapsing == 0 }
  claim if then_year > years.deadline(volume) and is_idle { outcome.lapsing > 0 }

  // Full use in that year, or in any other that counts, keeps it all when that year ends too.
  claim if not then.is_excused and then.used >= volume { outcome.lapsing + outcome.at_risk == 0 }

  count_goes_on(so_far, later, volume)
}

// Excusing a year or counting it again, if that shows no warning, never makes more water lapse in
// any year to come, whatever is used or excused in those.
pub proof fn no_warning_means_no_loss(
  volume: Volume,
  years: Years,
  year: Year,
  is_excused: Bool,
  later: [YearOfUse],
  then: YearOfUse,
) {
  require not years.preview(volume, year, is_excused).is_worse()
  require years.past.size + later.size < Size.max_items()

  spec before = years.past.map(it => it.of_use()) + [years.current.of_use()]
  spec after = years.past.map(it => it.of_use_if(year, is_excused))
    + [years.current.of_use_if(year, is_excused)]
  claim lapse.standing(volume, after + later, then).lapsing
    <= lapse.standing(volume, before + later, then).lapsing

  lapse.stays_ahead(volume, before, after, later)
}

// The same goes for entering a finding, changing it or withdrawing it.
pub proof fn finding_with_no_warning_means_no_loss(
  volume: Volume,
  years: Years,
  year: Year,
  found: Volume?,
  later: [YearOfUse],
  then: YearOfUse,
) {
  require not years.preview_finding(volume, year, found).is_worse()
  require years.past.size + later.size < Size.max_items()

  spec before = years.past.map(it => it.of_use()) + [years.current.of_use()]
  spec after = years.past.map(it => it.of_use_if_found(year, found)) + [years.current.of_use()]
  claim lapse.standing(volume, after + later, then).lapsing
    <= lapse.standing(volume, before + later, then).lapsing

  lapse.stays_ahead(volume, before, after, later)
}

proof fn count_goes_on(so_far: [YearOfUse], later: [YearOfUse], level: Volume) {
  require so_far.size + later.size <= Size.max_items()
  claim unused_years(so_far + later, level) <= unused_years(so_far, level) + later.size
  claim if every it in later { not it.is_excused and it.used < level } {
    unused_years(so_far + later, level) == unused_years(so_far, level) + later.size
  }

  if later.size > 0 { count_goes_on(so_far, later[..later.size - 1], level) }
}
