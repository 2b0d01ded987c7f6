import ./clause { Clause }
import ./helpers { at, car, hours, loading, one_sign, stack, truck, two_hours, weekdays }

fn advised(curb: Curb, vehicle: Vehicle, time: Str) -> Text {
  arrival = at("2027-01-11 {time}")
  violation = stay.first_violation(curb, vehicle, arrival) else panic("no violation")
  text(on(violation, curb, vehicle, arrival), curb.signs)
}

fn no_parking(start: Int, permits: List<Text>) -> Clause {
  Clause { rule: :no_parking, schedule: hours(weekdays, start, 18), except_permits: permits }
}

test "each permit is tried by itself, on top of the vehicle's own" {
  curb = stack([no_parking(8, ["A", "B", "C"]), no_parking(8, ["B", "C", "D"])])
  expect advised(curb, car, "10:00")
    == "Permit B or C would lift this. Permit A wouldn’t help, because of Sign 2: No parking."
  expect advised(curb, Vehicle { ..car, permits: ["D"] }, "10:00")
    == "Permit A or B or C would lift this."
}

test "a permit helps if it gains a single minute" {
  curb = stack([no_parking(8, ["A"]), no_parking(11, [])])
  expect advised(curb, car, "10:59") == "Permit A would lift this."
  expect advised(curb, car, "11:00") == "Permit A wouldn’t help, because of Sign 2: No parking."
}

test "a permit doesn't help if it uncovers an earlier violation" {
  curb = stack([Clause { ..loading, except_permits: ["A"] }, no_parking(6, [])])
  expect advised(curb, truck, "07:00") == "Permit A wouldn’t help, because of Sign 2: No parking."
}

test "a permit doesn't help if another clause keeps the same clock running" {
  curb = one_sign([two_hours, Clause { ..two_hours, except_permits: [] }])
  expect advised(curb, car, "10:00")
    == "Permit ZONE A wouldn’t help, because of Sign 1: 2 hour parking."
}
