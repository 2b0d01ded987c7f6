import ./helpers { day_at, season, span }

test "a span includes both its ends, in its own year alone" {
  works = span("2027-01-20", "2027-01-21")
  expect works.includes(day_at(each("2027-01-20", "2027-01-21")))
  expect not works.includes(day_at(each("2027-01-19", "2027-01-22", "2028-01-20")))
}

test "a season includes both its ends, and may run over New Year" {
  (summer, winter) = (season((4, 1), (11, 30)), season((12, 1), (3, 31)))
  for text in ["2027-04-01", "2027-07-15", "2031-11-30"] {
    expect summer.includes(day_at(text)) and not winter.includes(day_at(text))
  }

  for text in ["2027-12-01", "2027-12-31", "2028-01-01", "2031-03-31"] {
    expect winter.includes(day_at(text)) and not summer.includes(day_at(text))
  }
}

// Which days from February 27 to March 2 are in the season.
fn around_leap_day(year: Int, first: (Int, Int), last: (Int, Int)) -> List<Int> {
  var found = List<Int>()
  for day in day_at("{year}-02-27")..=day_at("{year}-03-02") {
    if season(first, last).includes(day) { found.push(calendar.date_of(day).day) }
  }

  found
}

test around_leap_day {
  2027, (12, 1), (2, 29) => [27, 28]
  2028, (12, 1), (2, 29) => [27, 28, 29]
  2028, (12, 1), (2, 28) => [27, 28]
  2027, (2, 29), (6, 1)  => [1, 2]
  2028, (2, 29), (6, 1)  => [29, 1, 2]
  2027, (2, 29), (2, 29) => []
  2100, (2, 29), (2, 29) => []
  2028, (2, 29), (2, 29) => [29]
  2027, (2, 29), (2, 28) => [27, 28, 1, 2]
  2028, (3, 1), (2, 28)  => [27, 28, 1, 2]
}

expect month_day(2, 29) is not none and month_day(2, 30) is none and month_day(4, 31) is none
