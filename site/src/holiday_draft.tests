// A link is refused unless this holds for each of its holidays.
test "opening a holiday and saving it changes nothing" (typed: HolidayDraft) {
  entered = typed.finished() else return
  expect of_holiday(entered).finished() == entered
}

const new_year = HolidayDraft { name: "New Year", kind: :yearly }

test "a name needs something that shows" {
  expect HolidayDraft { ..new_year, name: each("", "  ", "\u{a0}", "\u{200b} \u{ad}") }.problem()
    == :no_name
}

expect HolidayDraft { ..new_year, name: " New\u{a0} Year " }.holiday().name == "New Year"
expect HolidayDraft { ..new_year, kind: :once }.problem() == :no_date
expect HolidayDraft { ..new_year, month_day: MonthDayDraft { month: 2, day: 29 } }.problem() is none

expect HolidayDraft { ..new_year, month_day: MonthDayDraft { month: 2, day: 30 } }.problem()
  == :no_such_day
