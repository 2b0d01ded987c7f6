import ./cases
import ./clause { Clause }
import ./helpers { at, hours, loading, one_sign, posted_limit, stack, truck, two_hours, weekdays }
import ./model { Case }

fn told_to_a_truck(curb: Curb, arrival: Str) -> List<Text> {
  violation = stay.first_violation(curb, truck, at(arrival)) else panic("no violation")
  steps(curb, truck, at(arrival), violation).map(step => step.note.text(curb.signs))
}

test "two limits keep their own sums, and free parking adds to neither" {
  free = Clause { rule: :free_parking, schedule: hours(weekdays, 10, 11) }
  expect told_to_a_truck(stack([free, loading, two_hours]), "2027-01-11 08:40") == [
    "20 min counted, which leaves 10 min.",
    "1 hr counted, which leaves 1 hr.",
    "1 hr, with no clock running.",
    "1 hr counted, which leaves 0 min.",
    "The 2 hour limit is used up. Permit ZONE A would lift this.",
  ]
}

test "a truck that overstays its own zone is told of the limit" {
  expect told_to_a_truck(stack([loading]), "2027-01-11 08:30") == [
    "30 min counted, which leaves 0 min.",
    "21 hr, with no clock running.",
    "The 30 minute limit is used up. No permit lifts this.",
  ]
}

test "a step ends when a clock starts or stops, though the same clause rules" {
  clauses = [posted_limit(240, weekdays, 10, 11), posted_limit(180, weekdays, 8, 18)]
  expect told_to_a_truck(one_sign(clauses), "2027-01-11 09:30") == [
    "30 min counted, which leaves 2 hr 30 min.",
    "1 hr counted, which leaves 1 hr 30 min of the 3 hour limit and 3 hr of the 4 hour limit.",
    "1 hr 30 min counted, which leaves 0 min.",
    "The 3 hour limit is used up. No permit lifts this.",
  ]
}

test "a step goes on when another clause takes over a clock that doesn't rule" {
  clauses = [posted_limit(240, weekdays, 8, 10), two_hours, posted_limit(240, weekdays, 10, 18)]
  expect told_to_a_truck(one_sign(clauses), "2027-01-11 09:00")[..1]
    == ["2 hr counted, which leaves 0 min of the 2 hour limit and 2 hr of the 4 hour limit."]
}

test "a permit is said to lift a violation just when the model's vehicle then stays longer" (
  seed: u64,
) {
  set_time_limit(120s)
  case = if each(false, true) { cases.draw_crowded(seed) } else { cases.draw(seed) }
  violation = case.violation() else return
  told = steps(case.curb, case.vehicle, case.arrival, violation)
  some(:violation(_, permits)) = told.last()?.note else panic("no last step")
  expect permits == violation.ruling.clause_in(case.curb.signs).except_permits.map(permit => {
    holder = Vehicle { ..case.vehicle, permits: case.vehicle.permits + [permit] }
    found = Case { ..case, vehicle: holder }.violation()
    Advice {
      permit,
      even_so: if (found?.at else case.end()) > violation.at { none } else { found },
    }
  })
}
