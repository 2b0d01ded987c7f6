import time
import ./helpers { day_at }

test "days agree with the standard calendar" (number: time.DayNumber) {
  date = time.Date.from_day_number(number)
  expect date_of(number) == CalendarDate { year: date.year, month: date.month, day: date.day }
  expect Int(weekday_of(number)) + 1 == date.weekday()
  expect weekday_of(monday_of(number)) == :monday and 0 <= number - monday_of(number) < 7
}

expect date_of(2_932_897) == CalendarDate { year: 10_000, month: 1, day: 1 }
expect (day_of(-1), clock_time_of(-1)) == (-1, 1439)

test "a month's first and last weeks are seven days long" {
  expect Ordinal.first.includes(day_at("2027-01-07"))
  expect Ordinal.second.includes(day_at("2027-01-08"))
  expect Ordinal.last.includes(day_at("2027-02-22"))
  expect not Ordinal.last.includes(day_at("2028-02-22"))
}
