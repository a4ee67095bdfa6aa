// Tells a holder, in words, what to do about their permit.
import ../../share/lapse { Standing }
import ../../share/units { Volume }
import ../../share/volumes { acre_feet, figure }
import ../../share/years { Years }

// `is_own` is false for an officer who is looking at someone else's permit.
pub fn headline(standing: Standing, year: Int, used: Volume, is_own: Bool) -> Text {
  needed = standing.still_needed else return "{year} is excused, so use this year doesn't count."
  if needed == 0 { return "The whole permit is safe through {year}." }
  more = if used > 0 { " more" } else { "" }
  use = if is_own { "Use" } else { "The holder has to use" }
  "{use} {acre_feet(needed)}{more} in {year} to keep the whole permit."
}

pub fn reasons(volume: Volume, years: Years, is_own: Bool) -> List<Text> {
  (standing, year) = (years.standing(volume), years.current.year)
  var sentences = List<Text>()
  if standing.lapsing > 0 {
    sentences.push(
      "{acre_feet(standing.lapsing)} went unused for five counted years running, and can be reclaimed."
    )
  }

  if standing.lapsing > 0 and standing.still_needed is not none {
    sentences.push("Each acre-foot used above {figure(standing.safe)} this year saves one.")
  }

  if standing.at_risk > 0 {
    sentences.push(
      "{acre_feet(standing.at_risk)} will start lapsing when {year} ends, unless this year's use reaches {figure(standing.safe)}."
    )
  }

  if standing.lapsing == 0 and standing.at_risk == 0 {
    use = if is_own { "use" } else { "the holder has to use" }
    sentences.push(
      "To keep it all, {use} the full {acre_feet(volume)} in one year by the end of {years.deadline(volume)}."
    )
  }

  sentences
}
