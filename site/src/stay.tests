import ./cases
import ./clause { Clause }
import ./helpers {
  always, at, car, cleaning, hours, loading, one_sign, posted_limit, resident, stack, truck,
  two_hours, weekdays,
}
import ./precedence { Sign }
import ./schedule { Schedule }

const rush_hour = Clause { rule: :no_stopping, schedule: hours(weekdays, 16, 18) }

// Gives the first violation's minute and sign.
fn outcome(clauses: [Clause], vehicle: Vehicle, arrival: Str) -> (Minute, Int)? {
  violation = try first_violation(stack(clauses), vehicle, at(arrival))
  (violation.at, violation.ruling.sign)
}

test "two hours are 120 whole minutes" {
  expect outcome([two_hours], car, "2027-01-11 10:07") == (at("2027-01-11 12:07"), 0)
}

test "a limit's clock waits for its hours, and stops for the night and the weekend" {
  expect outcome([two_hours], car, "2027-01-11 05:00") == (at("2027-01-11 10:00"), 0)
  expect outcome([two_hours], car, "2027-01-11 17:30") == (at("2027-01-12 09:30"), 0)
  expect outcome([two_hours], car, "2027-01-15 17:00") == (at("2027-01-18 09:00"), 0)
}

test "a limit that's used up just as its hours end is broken when they begin again" {
  expect outcome([two_hours], car, "2027-01-11 16:00") == (at("2027-01-12 08:00"), 0)
  expect outcome([two_hours], car, "2027-01-11 15:59") == (at("2027-01-11 17:59"), 0)
}

test "a limit's clock stops while a higher sign rules" {
  lunch = Clause { rule: :free_parking, schedule: hours(weekdays, 12, 13) }
  expect outcome([lunch, two_hours], car, "2027-01-11 11:00") == (at("2027-01-11 14:00"), 1)
}

test "each sign has a clock of its own" {
  expect outcome([loading, two_hours], truck, "2027-01-11 08:29") == (at("2027-01-11 08:59"), 0)
  expect outcome([loading, two_hours], truck, "2027-01-11 08:30") == (at("2027-01-11 11:00"), 1)
}

// Gives the first violation's minute and clause, for a truck under a single sign.
fn outcome_on_one_sign(clauses: [Clause], arrival: Str) -> (Minute, Int)? {
  violation = try first_violation(one_sign(clauses), truck, at(arrival))
  (violation.at, violation.ruling.clause)
}

test "a sign's limits count together, and those of one length share a clock" {
  clauses = [two_hours, posted_limit(60, weekdays, 11, 12), posted_limit(120, [:saturday], 8, 12)]
  expect outcome_on_one_sign(clauses, "2027-01-11 10:00") == (at("2027-01-11 12:00"), 0)
  expect outcome_on_one_sign(clauses, "2027-01-15 17:00") == (at("2027-01-16 09:00"), 2)
}

test "a shared clock counts a minute once" {
  expect outcome_on_one_sign([two_hours, two_hours], "2027-01-11 10:00")
    == (at("2027-01-11 12:00"), 0)
}

test "a zone's limit is a limit like any other" {
  half_hour = posted_limit(30, weekdays, 9, 18)
  expect outcome_on_one_sign([loading, half_hour], "2027-01-11 08:40")
    == (at("2027-01-11 09:10"), 1)
  expect outcome_on_one_sign([loading, two_hours], "2027-01-11 08:30")
    == (at("2027-01-11 10:30"), 1)
}

test "a ban is named before a used-up limit, and a shorter limit before a longer" {
  from_eleven = posted_limit(60, weekdays, 11, 18)
  expect outcome_on_one_sign([two_hours, rush_hour], "2027-01-11 14:00")
    == (at("2027-01-11 16:00"), 1)
  expect outcome_on_one_sign([two_hours, from_eleven], "2027-01-11 10:00")
    == (at("2027-01-11 12:00"), 1)
}

test "a permit that lifts a higher sign starts a lower limit sooner" {
  signs = [Clause { ..loading, except_permits: ["CONTRACTOR"] }, two_hours]
  contractor = Vehicle { ..truck, permits: ["CONTRACTOR"] }
  expect outcome(signs, truck, "2027-01-11 08:30") == (at("2027-01-11 11:00"), 1)
  expect outcome(signs, contractor, "2027-01-11 08:30") == (at("2027-01-11 10:30"), 1)
}

test "a ban cuts a limit short, even while its clock is stopped" {
  night = Clause { rule: :no_parking, schedule: hours(weekdays, 2, 4) }
  expect outcome([rush_hour, two_hours], car, "2027-01-11 15:00") == (at("2027-01-11 16:00"), 0)
  expect outcome([two_hours, night], car, "2027-01-11 17:00") == (at("2027-01-12 02:00"), 1)
}

test "arriving during a ban is a violation at once" {
  expect outcome([rush_hour], car, "2027-01-11 17:59") == (at("2027-01-11 17:59"), 0)
  expect outcome([rush_hour], car, "2027-01-11 18:00") == (at("2027-01-12 16:00"), 0)
}

test "a resident outstays the limit, but not the next street cleaning" {
  expect outcome([cleaning, two_hours], resident, "2027-01-12 11:00") == (at("2027-01-26 09:00"), 0)
}

test "with nothing to break there's no violation" {
  expect outcome([], car, "2027-01-11 10:00") is none
  expect outcome([two_hours], resident, "2027-01-11 10:00") is none
}

test "free parking, a lifted limit and another kind's ban leave a stay endless" {
  free = Clause { rule: :free_parking, schedule: always }
  curb = stack([free, two_hours, Clause { ..cleaning, only_for: :truck }])
  expect is_endless(curb, resident, 0) and not is_endless(curb, car, 0)
  expect not is_endless(curb, Vehicle { ..resident, kind: :truck }, 0)
}

test "a stay matches a walk along the model's strip" (seed: u64) {
  set_time_limit(120s)
  case = if each(false, true) { cases.draw_crowded(seed) } else { cases.draw(seed) }
  found = first_violation(case.curb, case.vehicle, case.arrival)
  match case.violation() {
    some(violation) => expect found == violation
    none => expect (found?.at else case.end()) >= case.end()
  }
}

fn leave_before(clauses: [Clause], vehicle: Vehicle, arrival: Str, grace: Grace) -> Minute? {
  curb = stack(clauses)
  first_violation(curb, vehicle, at(arrival))?.departure(curb, vehicle, grace)
}

test "grace follows a used-up limit or a zone's, and not a ban" {
  grace = each<Grace>(0, 5, 10, 15)
  expect leave_before([two_hours], car, "2027-01-11 10:00", grace) == at("2027-01-11 12:00") + grace
  expect leave_before([loading], truck, "2027-01-11 06:15", grace) == at("2027-01-11 06:45") + grace
  expect leave_before([loading], car, "2027-01-11 05:00", grace) == at("2027-01-11 06:00")
  expect leave_before([loading], car, "2027-01-11 08:59", grace) == at("2027-01-11 08:59")
}

test "grace runs on after the limit's hours, and is given once though another limit runs out" {
  expect leave_before([two_hours], car, "2027-01-11 15:55", 10) == at("2027-01-11 18:05")
  evening = posted_limit(5, weekdays, 18, 20)
  expect leave_before([two_hours, evening], car, "2027-01-11 15:55", 15) == at("2027-01-11 18:10")
}

test "grace stops where a ban begins" {
  arrival = each("13:50", "13:55", "13:59", "14:00")
  expect leave_before([rush_hour, two_hours], car, "2027-01-11 {arrival}", 10)
    == at("2027-01-11 16:00")
  expect leave_before([rush_hour, two_hours], car, "2027-01-11 13:49", 10) == at("2027-01-11 15:59")
}

test "grace doesn't go on after a short ban, and stops at one that the limit no longer outranks" {
  blink = Clause { ..rush_hour, schedule: Schedule { days: weekdays, start: 722, end: 723 } }
  expect leave_before([blink, two_hours], car, "2027-01-11 10:00", 15) == at("2027-01-11 12:02")
  no_parking = Clause { rule: :no_parking, schedule: always }
  expect leave_before([loading, no_parking], truck, "2027-01-11 08:25", 15)
    == at("2027-01-11 09:00")
}

test "a ban doesn't stop grace if it's lifted, set aside or for another kind" {
  signs = each<List<Clause>>(
    [Clause { ..rush_hour, except_permits: ["B"] }, two_hours],
    [two_hours, rush_hour],
    [Clause { ..rush_hour, only_for: :truck }, two_hours],
  )

  expect leave_before(signs, Vehicle { ..car, permits: ["B"] }, "2027-01-11 13:55", 10)
    == at("2027-01-11 16:05")
}

test "a departure with grace matches the model" (seed: u64, grace: Grace, delay: u8, place: u8) {
  set_time_limit(120s)
  var case = if each(false, true) { cases.draw_crowded(seed) } else { cases.draw(seed) }

  // A drawn ban seldom begins during the grace, so one is posted for soon after the violation.
  if first_violation(case.curb, case.vehicle, case.arrival) is some(violation) {
    start = calendar.clock_time_of(violation.at + delay % 17)
    brief = Schedule { ..always, start, end: calendar.clock_time_of(start + 3) }
    sign = Sign { id: -1, clauses: [Clause { rule: :no_parking, schedule: brief }] }
    case.curb.signs.insert(place % (case.curb.signs.size + 1), sign)
  }

  found = first_violation(case.curb, case.vehicle, case.arrival)
    ?.departure(case.curb, case.vehicle, grace)
  match case.departure(grace) {
    some(departure) => expect found == departure
    none => expect (found else case.end()) > case.end() - 15
  }
}

test "the next opening is past every ban in a row" {
  expect next_opening(stack([cleaning, loading]), car, at("2027-01-12 07:00"))
    == at("2027-01-12 11:00")
  expect next_opening(stack([Clause { rule: :no_parking, schedule: always }]), car, 0) is none
}
