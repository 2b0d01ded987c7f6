import ./clause { Clause }
import ./helpers { at, car, hours, loading, stack, truck, two_hours, weekdays }

fn advised(signs: [Sign], vehicle: Vehicle, time: Str) -> Text {
  arrival = at("2027-01-11 {time}")
  violation = stay.first_violation(signs, vehicle, arrival) else panic("no violation")
  text(on(violation, signs, vehicle, arrival), signs)
}

fn no_parking(start: Int, permits: List<Text>) -> Clause {
  Clause { rule: :no_parking, schedule: hours(weekdays, start, 18), except_permits: permits }
}

test "each permit is tried by itself, on top of the vehicle's own" {
  signs = stack([no_parking(8, ["A", "B", "C"]), no_parking(8, ["B", "C", "D"])])
  expect advised(signs, car, "10:00")
    == "Permit B or C would lift this. Permit A wouldn’t help, because of Sign 2: No parking."
  expect advised(signs, Vehicle { ..car, permits: ["D"] }, "10:00")
    == "Permit A or B or C would lift this."
}

test "a permit helps if it gains a single minute" {
  signs = stack([no_parking(8, ["A"]), no_parking(11, [])])
  expect advised(signs, car, "10:59") == "Permit A would lift this."
  expect advised(signs, car, "11:00") == "Permit A wouldn’t help, because of Sign 2: No parking."
}

test "a permit doesn't help if it uncovers an earlier violation" {
  signs = stack([Clause { ..loading, except_permits: ["A"] }, no_parking(6, [])])
  expect advised(signs, truck, "07:00") == "Permit A wouldn’t help, because of Sign 2: No parking."
}

test "a permit doesn't help if another clause keeps the same clock running" {
  signs = [Sign { id: 0, clauses: [two_hours, Clause { ..two_hours, except_permits: [] }] }]
  expect advised(signs, car, "10:00")
    == "Permit ZONE A wouldn’t help, because of Sign 1: 2 hour parking."
}
