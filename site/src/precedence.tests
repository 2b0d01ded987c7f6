import ./helpers { always, at, car, cleaning, loading, resident, stack, truck, two_hours }

const cleaning_time = at("2027-01-12 10:00")

test "the higher of two signs rules" {
  expect ruling_at(stack([cleaning, two_hours]), car, cleaning_time)?.effect == :banned
  expect ruling_at(stack([two_hours, cleaning]), car, cleaning_time)?.effect == :limited(120)
}

test "a sign that's out of its hours leaves the ruling to the next" {
  curb = stack([cleaning, two_hours])
  expect ruling_at(curb, car, at("2027-01-19 10:00"))?.sign == 1
  expect ruling_at(curb, car, at("2027-01-19 20:00")) is none
}

test "on one sign, the strictest clause rules wherever it's written" {
  free = Clause { rule: :free_parking, schedule: always }
  one_hour = Clause { ..two_hours, rule: :time_limit(60) }
  sign = Sign { id: 0, clauses: [free, two_hours, one_hour, cleaning] }
  expect sign.strictest([], car, cleaning_time) == (3, :banned)
  expect sign.strictest([], car, at("2027-01-12 12:00")) == (2, :limited(60))
  expect sign.strictest([], car, at("2027-01-12 20:00")) == (0, :allowed)
}

test "a permit that lifts one sign leaves the one below it in force" {
  curb = stack([two_hours, cleaning])
  expect ruling_at(curb, resident, cleaning_time) == Ruling { sign: 1, clause: 0, effect: :banned }
  expect ruling_at(curb, resident, at("2027-01-12 12:00")) is none
}

test "another permit lifts nothing" {
  visitor = Vehicle { kind: :car, permits: ["ZONE B"] }
  expect two_hours.effect([], visitor, cleaning_time) == :limited(120)
}

test "a zone admits its own vehicles and bans the rest" {
  morning = at("2027-01-11 07:00")
  expect loading.effect([], truck, morning) == :limited(30)
  expect loading.effect([], car, morning) == :banned
  expect Clause { ..loading, rule: :zone(:truck, none) }.effect([], truck, morning) == :allowed
}

test "a clause for one kind of vehicle says nothing to the others" {
  no_trucks = Clause { rule: :no_parking, schedule: always, only_for: :truck }
  expect no_trucks.effect([], truck, 0) == :banned
  expect no_trucks.effect([], car, 0) is none
}
