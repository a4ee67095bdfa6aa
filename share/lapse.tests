// The permit in these tests is for 1,000 acre-feet.

fn used(amount: Volume) -> YearOfUse { YearOfUse { year: 2020, used: amount } }
fn excused(amount: Volume) -> YearOfUse { YearOfUse { ..used(amount), is_excused: true } }

fn figures(safe: Volume, lapsing: Volume, at_risk: Volume, still_needed: Volume?) -> Standing {
  Standing { safe, lapsing, at_risk, still_needed }
}

test "what exceeds the highest use in the last five counted years is lapsing" {
  past = [used(1000), used(300), used(640.25), used(500), used(0), used(410)]
  expect standing(1000, past, used(0)) == figures(640.25, 359.75, 0, 1000)
}

test "use this year saves water at once, up to the permit's volume" {
  past = [used(300), used(600), used(500), used(0), used(410)]
  expect standing(1000, past, used(550)) == figures(600, 400, 0, 450)
  expect standing(1000, past, used(900)) == figures(900, 100, 0, 100)
  expect standing(1000, past, used(1200)) == figures(1000, 0, 0, 0)
}

test "what only the oldest of the five years keeps safe is at risk" {
  past = [used(800), used(300), used(500), used(0), used(410)]
  expect standing(1000, past, used(0)) == figures(800, 200, 300, 1000)
  expect standing(1000, past, used(700)) == figures(800, 200, 100, 300)
}

test "nothing is lapsing before five counted years have ended" {
  expect standing(1000, [], used(0)) == figures(1000, 0, 0, 0)
  expect standing(1000, [used(0); 3], used(0)) == figures(1000, 0, 0, 0)
  expect standing(1000, [used(0); 4], used(0)) == figures(1000, 0, 1000, 1000)
  expect standing(1000, [used(0); 5], used(0)) == figures(0, 1000, 0, 1000)
}

test "an excused year neither advances nor resets the count" {
  not_advanced = [used(1000), used(100), excused(0), used(100), excused(0), used(100)]
  expect standing(1000, not_advanced, used(0)) == figures(1000, 0, 0, 0)

  not_reset = [used(100), used(100), excused(1000), used(100), used(100), used(100)]
  expect standing(1000, not_reset, used(0)) == figures(100, 900, 0, 1000)
}

test "when this year is excused, the figures stand still" {
  past = [used(800), used(300), used(500), used(0), used(410)]
  expect standing(1000, past, excused(each(0, 1000))) == figures(800, 200, 0, none)
}

test "the figures match the brief's own wording" (volume: u8, years: List<(u8, Bool)>) {
  past = years.map(((amount, is_excused)) => {
    YearOfUse { year: 2020, used: Volume.units(Int(amount)), is_excused }
  })

  counted = years.filter(year => not year.1).map(year => Int(year.0))
  highest = if counted.size < 5 { Int(volume) } else { counted[counted.size - 5..].max() else 0 }
  lapsing = standing(Volume.units(Int(volume)), past, used(0)).lapsing
  expect lapsing.units == max(0, Int(volume) - highest)
}

test "a standing is worse if more is lapsing now, or will be when the year ends" {
  usual = figures(800, 200, 100, 1000)
  expect figures(700, 300, 0, 1000).is_worse_than(usual)
  expect figures(800, 200, 150, 1000).is_worse_than(usual)
  expect not usual.is_worse_than(usual) and not figures(900, 100, 200, 1000).is_worse_than(usual)
}

test "a setback is the first later year that would end with more lapsing" {
  earlier = [used(0), used(0), used(0), used(300), used(600)]
  expect setback(1000, earlier + [used(800)], earlier + [excused(800)], 2027)
    == Setback { year: 2028, from: 200, to: 400 }
  expect setback(1000, earlier + [used(each(0, 600))], earlier + [excused(600)], 2027) is none

  full = [used(0), used(0), used(1000), used(0)]
  expect setback(1000, full + [used(1000)], full + [excused(1000)], 2027)
    == Setback { year: 2031, from: 0, to: 1000 }
}
