// Tells a holder, in words, what to do about their permit.
import locale
import ../../share/reclaiming { NoticeInBrief }
import ../../share/units { Volume }
import ../../share/volumes { acre_feet, figure }
import ../../share/years { Years }
import ../../src/permits { Summary }

// An officer who is looking at someone else's permit is told about its holder.
pub fn headline(summary: Summary, open_notice: NoticeInBrief?) -> Text {
  notice = open_notice else return what_to_use(summary)
  if notice.barred_by is not none { return what_to_use(summary) }
  "{what_to_use(summary)} {when_to_report(notice, summary.is_own)}"
}

fn when_to_report(notice: NoticeInBrief, is_own: Bool) -> Text {
  report = if is_own { "Report" } else { "The holder has to report" }
  last_day = locale.date(notice.last_day, :long)
  if not notice.is_over { return "{report} use by {last_day}." }
  "The last day was {last_day}, but use that's reported before a reclaim still counts."
}

fn what_to_use(summary: Summary) -> Text {
  Summary { standing, year, used, is_own, .. } = summary
  needed = standing.still_needed else return "{year} is excused, so use this year doesn't count."
  if needed == 0 { return "The whole permit is safe through {year}." }
  more = if used > 0 { " more" } else { "" }
  use = if is_own { "Use" } else { "The holder has to use" }
  "{use} {acre_feet(needed)}{more} in {year} to keep the whole permit."
}

pub fn reasons(volume: Volume, years: Years, is_own: Bool) -> List<Text> {
  (standing, year) = (years.standing(volume), years.current.year)
  var sentences = List<Text>()
  if standing.lapsing > 0 {
    sentences.push(
      "{acre_feet(standing.lapsing)} went unused for five counted years running, and can be reclaimed."
    )
  }

  if standing.lapsing > 0 and standing.still_needed is not none {
    sentences.push("Each acre-foot used above {figure(standing.safe)} this year saves one.")
  }

  if standing.at_risk > 0 {
    sentences.push(
      "{acre_feet(standing.at_risk)} will start lapsing when {year} ends, unless this year's use reaches {figure(standing.safe)}."
    )
  }

  if standing.lapsing == 0 and standing.at_risk == 0 {
    use = if is_own { "use" } else { "the holder has to use" }
    sentences.push(
      "To keep it all, {use} the full {acre_feet(volume)} in one year by the end of {years.deadline(volume)}."
    )
  }

  sentences
}
