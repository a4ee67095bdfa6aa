// The permit in these tests is for 1,000 acre-feet, and this year is 2027.

fn used(amount: Volume) -> YearRecord { YearRecord { year: 2027, report: Report { used: amount } } }

fn excused(amount: Volume) -> YearRecord {
  YearRecord { ..used(amount), excuse: Excuse { reason: :drought } }
}

// The last of these is this year's.
fn deadline_after(records: [YearRecord]) -> Int {
  var dated: List<YearRecord> = records
  for i in 0..dated.size { dated[i].year = 2028 - dated.size + i }
  Years { past: dated[..dated.size - 1], current: dated[dated.size - 1] }.deadline(1000)
}

test "the deadline is five counted years after the last full use" {
  expect deadline_after([used(0), used(1000), used(999.99), used(0)]) == 2030
  expect deadline_after([used(0), used(0), used(1200)]) == 2032
}

test "each excused year since the last full use puts the deadline off by one" {
  expect deadline_after([used(1000), used(0), used(0), used(0)]) == 2029
  expect deadline_after([used(1000), excused(each(0, 1000)), used(0), used(0)]) == 2030
  expect deadline_after([used(1000), excused(0), used(0), excused(each(0, 1000))]) == 2031
  expect deadline_after([excused(0), used(1000), used(0), used(0)]) == 2030
}

test "a permit that has never been used in full has until its fifth counted year" {
  expect deadline_after([YearRecord { year: 2027 }]) == 2031
  expect deadline_after([excused(0)]) == 2032
  expect deadline_after([used(10), used(10), used(10), used(10)]) == 2028
  expect deadline_after([used(10), used(10), used(10), used(10), excused(0)]) == 2028
}
