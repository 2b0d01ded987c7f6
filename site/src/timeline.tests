import ./cases
import ./helpers { at, car, cleaning, stack, two_hours }

test "a ban cuts a time limit in two, and a night is one period" {
  found = periods(stack([cleaning, two_hours]), car, at("2027-01-11 12:00"), at("2027-01-12 12:00"))
  expect found.map(period => period.minutes() / 60) == [6, 14, 1, 2, 1]
  expect found.map(period => period.ruling?.sign) == [some(1), none, some(1), some(0), some(1)]
}

expect periods(stack([]), car, 0, 5000) == [Period { start: 0, end: 5000, ruling: none }]
expect periods(stack([two_hours]), car, 7, 7).is_empty()

test "the periods match the model at every minute" (seed: u64) {
  set_time_limit(120s)
  case = cases.draw(seed)
  found = periods(case.curb, case.vehicle, case.arrival, case.end())
  expect found.flat_map(period => List.filled(period.minutes(), period.ruling)) == case.strip()
}
