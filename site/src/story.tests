import ./clause { Clause }
import ./helpers { at, hours, loading, stack, truck, two_hours, weekdays }

fn told_to_a_truck(clauses: [Clause], arrival: Str) -> List<Text> {
  signs = stack(clauses)
  violation = stay.first_violation(signs, truck, at(arrival)) else panic("no violation")
  steps(signs, truck, at(arrival), violation).map(step => step.note.text())
}

test "two limits keep their own sums, and free parking adds to neither" {
  free = Clause { rule: :free_parking, schedule: hours(weekdays, 10, 11) }
  expect told_to_a_truck([free, loading, two_hours], "2027-01-11 08:40") == [
    "20 min counted, which leaves 10 min.",
    "1 hr counted, which leaves 1 hr.",
    "1 hr, with no clock running.",
    "1 hr counted, which leaves 0 min.",
    "The 2 hour limit is used up. Permit ZONE A would lift this.",
  ]
}

test "a truck that overstays its own zone is told of the limit" {
  expect told_to_a_truck([loading], "2027-01-11 08:30") == [
    "30 min counted, which leaves 0 min.",
    "21 hr, with no clock running.",
    "The 30 minute limit is used up. No permit lifts this.",
  ]
}
