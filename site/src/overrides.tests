import ./cases
import ./clause { Clause }
import ./helpers {
  always, at, car, cleaning, loading, one_sign, resident, posted_limit, stack, truck, weekdays,
  two_hours,
}
import ./model { Case }
import ./precedence { Sign }

const monday = at("2027-01-11 00:00")
const free = Clause { rule: :free_parking, schedule: always }
const no_parking = Clause { rule: :no_parking, schedule: always }

// Gives the winning sign, the loser's sign and clause, and the minute.
fn rows(listed: Map<Override, Minute>) -> List<(Size, Size, Size, Minute)> {
  listed.map((found, minute) => (found.winner.sign, found.loser.sign, found.loser.clause, minute))
}

fn search(curb: Curb, vehicle: Vehicle) -> Findings {
  find(curb, vehicle, monday, monday + stay.horizon)
}

// Each of these is for a pole that has none of the other sort.
fn set_aside(curb: Curb, vehicle: Vehicle) -> List<(Size, Size, Size, Minute)> {
  found = search(curb, vehicle)
  expect found.limits_outranked.is_empty()
  rows(found.bans_set_aside)
}

fn outranked(curb: Curb, vehicle: Vehicle) -> List<(Size, Size, Size, Minute)> {
  found = search(curb, vehicle)
  expect found.bans_set_aside.is_empty()
  rows(found.limits_outranked)
}

test "a time limit, free parking or the vehicle's own zone can set a ban aside" {
  expect set_aside(stack([each(two_hours, free), cleaning]), car)
    == [(0, 1, 0, at("2027-01-12 09:00"))]
  zone = Clause { ..loading, rule: :zone(:truck, each(some(30), none)) }
  expect set_aside(stack([zone, no_parking]), truck) == [(0, 1, 0, at("2027-01-11 06:00"))]
}

test "a ban isn't set aside if it holds, is lifted or gives way to another" {
  expect set_aside(stack([]), car).is_empty()
  expect set_aside(stack([cleaning, two_hours]), car).is_empty()
  expect set_aside(stack([free, Clause { ..cleaning, except_permits: ["ZONE A"] }]), resident)
    .is_empty()
  expect set_aside(stack([loading, no_parking]), car).is_empty()
}

test "one ban doesn't hide another on the same sign" {
  signs = [Sign { id: 0, clauses: [two_hours] }, Sign { id: 1, clauses: [no_parking, cleaning] }]
  expect set_aside(Curb { signs, holidays: [] }, car)
    == [(0, 1, 0, at("2027-01-11 08:00")), (0, 1, 1, at("2027-01-12 09:00"))]
}

const quarter_hour = posted_limit(15, weekdays, 9, 18)

test "a longer limit outranks a shorter one, and a zone's limit counts on either side" {
  expect outranked(stack([two_hours, quarter_hour]), car) == [(0, 1, 0, at("2027-01-11 09:00"))]
  expect outranked(stack([two_hours, loading]), truck) == [(0, 1, 0, at("2027-01-11 08:00"))]
  early = posted_limit(15, weekdays, 7, 9)
  expect outranked(stack([loading, early]), truck) == [(0, 1, 0, at("2027-01-11 07:00"))]
}

test "a limit isn't outranked by free parking, a ban, one as short, or one on its own sign" {
  expect outranked(stack([each(free, no_parking, quarter_hour), quarter_hour]), car).is_empty()
  expect outranked(stack([quarter_hour, two_hours]), car).is_empty()
  expect outranked(one_sign([two_hours, quarter_hour]), car).is_empty()

  // The longer limit has to rule, and not just apply.
  expect outranked(stack([free, two_hours, quarter_hour]), car).is_empty()
}

fn modeled(case: Case) -> Findings {
  strip = case.strip()
  var expected = Findings {}
  for sign, posted in case.curb.signs {
    for clause, written in posted.clauses {
      effect = case.meaning(written) else continue
      for offset in case.offsets_in(written.schedule) {
        winner = strip[offset] else continue
        is_ban_set_aside = effect == :banned and winner.effect != :banned
        is_limit_outranked = winner.sign < sign
          and (effect, winner.effect) is (:limited(lower), :limited(higher))
          and higher > lower
        override = Override { winner, loser: Ruling { sign, clause, effect } }
        minute = case.arrival + offset
        if is_ban_set_aside { _ = expected.bans_set_aside.get_or_insert(override, minute) }
        if is_limit_outranked {
          _ = expected.limits_outranked.get_or_insert(override, minute)
        }
      }
    }
  }

  expected
}

test "the bans that are set aside and the limits that are outranked match the model" (seed: u64) {
  set_time_limit(120s)
  case = cases.draw(seed)
  expect find(case.curb, case.vehicle, case.arrival, case.end()) == modeled(case)
}

test "they match it on signs that are crowded with limits too" (seed: u64) {
  set_time_limit(120s)
  case = cases.draw_crowded(seed)
  expect find(case.curb, case.vehicle, case.arrival, case.end()) == modeled(case)
}
