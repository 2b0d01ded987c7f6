import ./helpers { date_at }

test "opening a clause and saving it changes nothing" (draft: ClauseDraft) {
  built = draft.finished() else return
  expect of_clause(built).finished() == built
}

expect ClauseDraft {}.problem() is none
expect ClauseDraft { days: [] }.problem() == :no_days
expect ClauseDraft { days: [], on_holidays: :except }.problem() == :no_days
expect ClauseDraft { days: [], on_holidays: :also }.problem() is none
expect ClauseDraft { repeat: :monthly, ordinals: [] }.problem() == :no_ordinals
expect ClauseDraft { end: none }.problem() == :no_hours
expect ClauseDraft { end: calendar.field_time(9 * 60) }.problem() == :same_hours
expect ClauseDraft { kind: :permit_only }.problem() == :no_permit

fn span_problem(first: Str, last: Str) -> Problem? {
  (first_date, last_date) = (time.Date.parse(first), time.Date.parse(last))
  ClauseDraft { extent: :span, first_date, last_date }.problem()
}

test span_problem {
  "2027-01-20", "2027-01-20" => none
  "2027-01-20", "2027-01-19" => :backward_dates
  "2027-01-20", ""           => :no_date
  "", "2027-01-20"           => :no_date
  "0000-01-20", "2027-01-20" => :no_date
}

test "a season may end on February 29, but neither end can be a day that never comes" {
  winter = ClauseDraft { extent: :season, season_last: MonthDayDraft { month: 2, day: 29 } }
  never_comes = each(MonthDayDraft { month: 2, day: 30 }, MonthDayDraft { month: 4, day: 31 })
  expect winter.problem() is none
  expect ClauseDraft { ..winter, season_first: never_comes }.problem() == :no_such_day
  expect ClauseDraft { ..winter, season_last: never_comes }.problem() == :no_such_day
}

test "a menu that's hidden has no effect" {
  expect ClauseDraft { first_date: date_at("2027-01-20") }.clause().schedule.dates == :all_year
  expect ClauseDraft { end: none, is_all_day: true, ordinals: [] }.problem() is none
  expect ClauseDraft { kind: :zone, only_for: :bus }.clause().only_for is none
  expect ClauseDraft { kind: :free_parking, permits: ["A"] }.clause().except_permits.is_empty()
}
