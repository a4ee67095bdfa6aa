// Works out how much of a permit is lapsing. The server does this for each permit, and the page
// does it to show what a plan or a decision would change. Lists of years are oldest first.
import ./units { Volume, Year }

// Water can be reclaimed once it has gone unused for this many counted years running.
pub const years_to_lapse = 5

// `used` is 0 for a year that has no report.
pub data YearOfUse { year: Year, used: Volume = 0, is_excused: Bool = false }

pub data Standing {
  safe: Volume,
  lapsing: Volume,
  // The part of `safe` that will be lapsing when this year ends, with no more use.
  at_risk: Volume,
  // How much more has to be used this year to keep the whole permit. It's none in an excused year,
  // when use makes no difference.
  still_needed: Volume?,
}

pub type Status = lapsing | at_risk | safe

pub fn Standing.status(self) -> Status {
  claim (result is :lapsing) == (@lapsing > 0)
  claim (result is :safe) == (@lapsing + @at_risk == 0)

  if @lapsing > 0 { :lapsing } else if @at_risk > 0 { :at_risk } else { :safe }
}

pub fn Standing.is_worse_than(self, other: Standing) -> Bool {
  @lapsing > other.lapsing or @lapsing + @at_risk > other.lapsing + other.at_risk
}

// ## The law, as it's worded

// The count of unused years for the water up to `level`. A year that reaches it resets the count,
// one that doesn't advances it, and an excused year does neither.
pub spec fn unused_years(years: [YearOfUse], level: Volume) -> Int {
  claim result >= 0

  latest = years.last() else return 0
  earlier = unused_years(years[..years.size - 1], level)
  if latest.is_excused { earlier } else if latest.used >= level { 0 } else { earlier + 1 }
}

// ## The figures

// `past` has each year from the permit's first to the last that has ended.
pub fn standing(volume: Volume, past: [YearOfUse], this_year: YearOfUse) -> Standing {
  claim result.safe + result.lapsing == volume
  claim result.at_risk <= result.safe

  // Water is lapsing just when it has gone unused for five counted years running, and since.
  claim every level: Volume {
    if 0 < level <= volume {
      (level > result.safe)
        == (unused_years(past, level) >= 5 and (this_year.is_excused or this_year.used < level))
    }
  }

  // It's lapsing or at risk just when it will have gone unused for five if the year ends like this.
  claim every level: Volume {
    if 0 < level <= volume {
      (level > result.safe - result.at_risk) == (unused_years(past + [this_year], level) >= 5)
    }
  }

  before = kept(volume, past, years_to_lapse)
  if this_year.is_excused {
    return Standing { safe: before, lapsing: volume - before, at_risk: 0, still_needed: none }
  }

  used = min(this_year.used, volume)
  safe = max(before, used)

  // When this year ends, it takes the place of the oldest of the five.
  safe_at_end = max(kept(volume, past, years_to_lapse - 1), used)
  Standing {
    safe,
    lapsing: volume - safe,
    at_risk: safe - safe_at_end,
    still_needed: if safe_at_end == volume { 0 } else { volume - used },
  }
}

// The highest use in the last `count` counted years, up to the permit's volume. If there haven't
// been that many, none of the permit has gone unused for so long, and it's all kept.
// allow(deep-input): It takes one call for each year, and years only run from 1900 to 9999.
fn kept(volume: Volume, years: [YearOfUse], count: Size) -> Volume {
  claim terminates
  claim result <= volume
  claim every level: Volume {
    if 0 < level <= volume { (level > result) == (unused_years(years, level) >= count) }
  }

  if count == 0 { return 0 }
  latest = years.last() else return volume
  earlier = years[..years.size - 1]
  if latest.is_excused { return kept(volume, earlier, count) }
  max(min(latest.used, volume), kept(volume, earlier, count - 1))
}

// How many counted years it has been since the whole permit was used.
pub fn years_since_full_use(volume: Volume, years: [YearOfUse]) -> Size {
  claim result == unused_years(years, volume)

  var count = 0
  for i, year in years {
    invariant 0 <= count <= i and count == unused_years(years[..i], volume)

    if year.is_excused { continue }
    count = if year.used >= volume { 0 } else { count + 1 }
  }

  count
}

// ## What a change to the years would do

// With no more use, `to` would be lapsing when `year` ends, in place of `from`.
pub data Setback { year: Int, from: Volume, to: Volume }

// `setback` is the first year after this one that would end with more lapsing.
pub data Preview { before: Standing, after: Standing, setback: Setback? }

pub fn Preview.is_worse(self) -> Bool { @after.is_worse_than(@before) or @setback is not none }

// Both lists end with `this_year`.
pub fn setback(
  volume: Volume,
  before: [YearOfUse],
  after: [YearOfUse],
  this_year: Year,
) -> Setback? {
  // Its figures are the water that will have gone unused for five counted years by then.
  claim if result is some(found) {
    found.to > found.from and every level: Volume {
      if 0 < level <= volume {
        (level > volume - found.from) == (unused_years(before, level) + found.year - this_year >= 5)
          and (level > volume - found.to)
            == (unused_years(after, level) + found.year - this_year >= 5)
      }
    }
  }

  // Each idle year takes the place of the oldest of the five.
  [1, 2, 3, 4]
    .map(idle => Setback {
      year: this_year + idle,
      from: volume - kept(volume, before, years_to_lapse - idle),
      to: volume - kept(volume, after, years_to_lapse - idle),
    })
    .first_where(it => it.to > it.from)
}

// ## What a holder relies on

// With no use yet this year, what's lapsing is whatever exceeds the highest use in the last five
// counted years.
pub proof fn lapsing_is_above_highest_use(volume: Volume, past: [YearOfUse], year: Year) {
  spec counted = past.filter(it => not it.is_excused)

  require counted.size >= 5

  spec safe = standing(volume, past, YearOfUse { year }).safe
  claim every it in counted[counted.size - 5..] { safe >= min(it.used, volume) }
  claim any it in counted[counted.size - 5..] { safe == min(it.used, volume) }

  kept_is_highest_use(volume, past, years_to_lapse)
}

proof fn kept_is_highest_use(volume: Volume, years: [YearOfUse], count: Size) {
  spec counted = years.filter(it => not it.is_excused)

  require 1 <= count <= counted.size

  spec highest = kept(volume, years, count)
  claim every i in counted.size - count..counted.size { highest >= min(counted[i].used, volume) }
  claim any i in counted.size - count..counted.size { highest == min(counted[i].used, volume) }

  earlier = years[..years.size - 1]
  if years[years.size - 1].is_excused {
    kept_is_highest_use(volume, earlier, count)
  } else if count > 1 {
    kept_is_highest_use(volume, earlier, count - 1)
  }
}

// Someone who uses what they're told to keeps the whole permit, and any less wouldn't do.
pub proof fn advice_is_enough_and_no_more(
  volume: Volume,
  past: [YearOfUse],
  so_far: YearOfUse,
  total: Volume,
) {
  require volume > 0 and not so_far.is_excused and total >= so_far.used
  claim standing(volume, past, so_far).still_needed is some(needed)
    and (total >= so_far.used + needed)
      == (unused_years(past + [YearOfUse { ..so_far, used: total }], volume) < 5)
}

// What's lapsing or at risk is just what's lapsing when the next year begins.
pub proof fn at_risk_lapses_when_year_turns(
  volume: Volume,
  past: [YearOfUse],
  ending: YearOfUse,
  next: YearOfUse,
) {
  require next.used == 0 and past.size < Size.max_items()

  spec before = standing(volume, past, ending)
  claim standing(volume, past + [ending], next).lapsing == before.lapsing + before.at_risk
}

// Using more this year never makes more of a permit lapse, now or when the year ends.
pub proof fn more_use_never_hurts(
  volume: Volume,
  past: [YearOfUse],
  so_far: YearOfUse,
  total: Volume,
) {
  require total >= so_far.used

  spec less = standing(volume, past, so_far)
  spec more = standing(volume, past, YearOfUse { ..so_far, used: total })
  claim more.lapsing <= less.lapsing
  claim more.lapsing + more.at_risk <= less.lapsing + less.at_risk
}

// Taking some or all of what's lapsing leaves as much safe as there was, and as much at risk.
pub proof fn taking_lapsing_water_keeps_the_rest(
  volume: Volume,
  left: Volume,
  past: [YearOfUse],
  this_year: YearOfUse,
) {
  spec before = standing(volume, past, this_year)

  require before.safe <= left <= volume

  spec after = standing(left, past, this_year)
  claim after.safe == before.safe and after.at_risk == before.at_risk

  less_volume_caps_kept(volume, left, past, years_to_lapse)
  less_volume_caps_kept(volume, left, past, years_to_lapse - 1)
}

proof fn less_volume_caps_kept(volume: Volume, less: Volume, years: [YearOfUse], count: Size) {
  require less <= volume
  claim kept(less, years, count) == min(less, kept(volume, years, count))

  if count > 0 and years.size > 0 {
    less_volume_caps_kept(volume, less, years[..years.size - 1], count)
    less_volume_caps_kept(volume, less, years[..years.size - 1], count - 1)
  }
}

// If one history keeps as much as another however few of its years count, it always will.
pub proof fn stays_ahead(
  volume: Volume,
  behind: [YearOfUse],
  ahead: [YearOfUse],
  later: [YearOfUse],
) {
  require max(behind.size, ahead.size) + later.size <= Size.max_items()
  require every count in 0..=5 { kept(volume, ahead, count) >= kept(volume, behind, count) }
  claim every count in 0..=5 {
    kept(volume, ahead + later, count) >= kept(volume, behind + later, count)
  }

  if later.size > 0 { stays_ahead(volume, behind, ahead, later[..later.size - 1]) }
}

// The figures are just as if an excused year had never been, whatever was used in it.
pub proof fn excused_year_is_skipped(
  volume: Volume,
  earlier: [YearOfUse],
  excused: YearOfUse,
  later: [YearOfUse],
  this_year: YearOfUse,
) {
  require excused.is_excused and earlier.size + later.size < Size.max_items()
  claim standing(volume, earlier + [excused] + later, this_year)
    == standing(volume, earlier + later, this_year)

  kept_skips_excused(volume, earlier, excused, later, years_to_lapse)
  kept_skips_excused(volume, earlier, excused, later, years_to_lapse - 1)
}

proof fn kept_skips_excused(
  volume: Volume,
  earlier: [YearOfUse],
  excused: YearOfUse,
  later: [YearOfUse],
  count: Size,
) {
  require excused.is_excused and earlier.size + later.size < Size.max_items()
  claim kept(volume, earlier + [excused] + later, count) == kept(volume, earlier + later, count)

  if count > 0 and later.size > 0 {
    rest = later[..later.size - 1]
    kept_skips_excused(volume, earlier, excused, rest, count)
    kept_skips_excused(volume, earlier, excused, rest, count - 1)
  }
}
