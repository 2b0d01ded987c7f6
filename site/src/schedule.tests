import ./helpers { always, at, day_at, hours, mlk_day, parade, season, span, weekdays }

test "hours include their first minute and not their last" {
  schedule = hours(weekdays, 9, 18)
  expect not schedule.covers([], at("2027-01-11 08:59"))
  expect schedule.covers([], at(each("2027-01-11 09:00", "2027-01-15 17:59")))
  expect not schedule.covers([], at(each("2027-01-11 18:00", "2027-01-16 12:00")))
}

test "overnight hours belong to the day on which they begin" {
  schedule = hours([:sunday], 22, 6)
  expect schedule.covers([], at(each("2027-01-10 22:00", "2027-01-11 05:59")))
  expect not schedule.covers(
    [],
    at(each("2027-01-10 05:00", "2027-01-11 06:00", "2027-01-11 22:00")),
  )
}

test "all day runs from midnight to midnight" {
  schedule = Schedule { days: [:sunday] }
  expect schedule.covers([], at(each("2027-01-10 00:00", "2027-01-10 23:59")))
  expect not schedule.covers([], at(each("2027-01-09 23:59", "2027-01-11 00:00")))
}

// The days of the month on which a Tuesday's schedule begins, from December 2026 to January 2027.
fn tuesdays(weeks: Weeks) -> List<Int> {
  var found = List<Int>()
  for day in day_of(at("2026-12-01 00:00"))..day_of(at("2027-02-01 00:00")) {
    if (Schedule { days: [:tuesday], weeks }).begins_on([], day) {
      found.push(calendar.date_of(day).day)
    }
  }

  found
}

test "alternate weeks keep their step over the end of a year of 53 weeks" {
  expect tuesdays(:alternate(is_odd: false)) == [1, 15, 29, 12, 26]
  expect tuesdays(:alternate(is_odd: true)) == [8, 22, 5, 19]
}

test "an alternate Sunday night runs on into the week that's off" {
  schedule = Schedule { ..hours([:sunday], 22, 6), weeks: :alternate(is_odd: false) }
  expect schedule.covers([], at("2027-01-18 03:00"))
  expect not schedule.covers([], at("2027-01-11 03:00"))
}

test "the fourth Tuesday of a month isn't always its last" {
  expect tuesdays(:monthly([:first, :third])) == [1, 15, 5, 19]
  expect tuesdays(:monthly([:fourth])) == [22, 26]
  expect tuesdays(:monthly([:last])) == [29, 26]
}

test "a night is within the dates if it begins within them" {
  schedule = Schedule { ..hours(Weekday.all, 22, 6), dates: span("2027-01-20", "2027-01-21") }
  expect schedule.covers([], at(each("2027-01-20 22:00", "2027-01-22 05:59")))
  expect not schedule.covers([], at(each("2027-01-20 05:00", "2027-01-22 22:00")))
}

fn has_expired_by(start: Int, end: Int, time_text: Str) -> Bool {
  schedule = Schedule { ..hours(Weekday.all, start, end), dates: span("2027-01-20", "2027-01-21") }
  schedule.has_expired(at(time_text))
}

test has_expired_by {
  7, 17, "2027-01-01 00:00" => false
  7, 17, "2027-01-21 23:59" => false
  7, 17, "2027-01-22 00:00" => true
  0, 0, "2027-01-21 23:59"  => false
  0, 0, "2027-01-22 00:00"  => true
  22, 0, "2027-01-22 00:00" => true
  22, 6, "2027-01-22 05:59" => false
  22, 6, "2027-01-22 06:00" => true
}

test "a season never expires" (minute: i32) {
  expect not Schedule { days: weekdays, dates: season((12, 1), (3, 31)) }.has_expired(minute)
}

test "a night that excepts holidays is off if it begins on one, and not if it ends on one" {
  schedule = Schedule { ..hours(Weekday.all, 23, 5), on_holidays: :except }
  expect schedule.covers([mlk_day], at(each("2027-01-18 02:00", "2027-01-19 23:00")))
  expect not schedule.covers([mlk_day], at(each("2027-01-18 23:00", "2027-01-19 02:00")))
}

// Gives the next three days of the month, from January 11, 2027.
fn days_with(schedule: Schedule) -> List<Int> {
  start = day_of(at("2027-01-11 00:00"))
  schedule.next_days([mlk_day, parade], start, 3).map(day => calendar.date_of(day).day)
}

const even_tuesdays = Schedule { days: [:tuesday], weeks: :alternate(is_odd: false) }

expect days_with(even_tuesdays) == [12, 26, 9]

// The missed day isn't made up.
expect days_with(Schedule { ..even_tuesdays, on_holidays: :except }) == [12, 9, 23]

// A holiday is added whatever its weekday and week, but only within the dates.
expect days_with(Schedule { ..even_tuesdays, on_holidays: :also }) == [12, 18, 26]
expect days_with(Schedule { days: [], on_holidays: :also }) == [18, 26]
expect days_with(Schedule { days: [], on_holidays: :also, dates: season((1, 19), (1, 31)) }) == [26]

test "the next days are looked for in 366 days, and no more" {
  late = Schedule { ..always, dates: span("2028-01-11", "2028-01-12") }
  expect late.next_days([], day_at("2027-01-11"), 4) == [day_at("2028-01-11")]
}
