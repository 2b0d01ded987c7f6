import ./clause { Clause }
import ./helpers { at, car, hours, loading, posted_limit, stack, two_hours, weekdays }

// Gives the minutes of a car's stay and of its grace, at a pole that gives ten.
fn minutes_from(clauses: [Clause], time: Str) -> (Int, Int) {
  answer = of_stay(stack(clauses), car, at("2027-01-11 {time}"), 10)
  (answer.stay_minutes(), answer.grace_minutes())
}

test "a stay includes the grace that's given, and a banned car has neither" {
  rush_hour = Clause { rule: :no_stopping, schedule: hours(weekdays, 16, 18) }
  expect minutes_from([rush_hour, two_hours], "10:00") == (130, 10)
  expect minutes_from([rush_hour, two_hours], "13:57") == (123, 3)
  expect minutes_from([rush_hour, two_hours], "15:00") == (60, 0)
  expect minutes_from([loading], "07:00") == (0, 0)
}

test "with no violation, a stay runs for 366 days and gets no grace" {
  // An hour a week uses up 72 hours in 72 weeks.
  slow = posted_limit(72 * 60, [:sunday], 8, 9)
  expect of_stay(stack([slow]), car, 0, 10).outcome == :a_year
  expect of_stay(stack([]), car, 0, 10).outcome == :no_limit
  expect minutes_from(each<List<Clause>>([slow], []), "10:00") == (366 * 24 * 60, 0)
}
