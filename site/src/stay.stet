// How long a vehicle may stay. The spec functions say what a violation is, a minute at a time, and
// `first_violation` is proved to agree with them, though it jumps from one change to the next.
import ./calendar { Minute, minutes_a_day }
import ./clause { Effect, Vehicle }
import ./clocks { LimitClock, minutes_on }
import ./precedence { Ruling, Sign, ruling_at }
import ./timeline

// The search looks a year ahead, by when every schedule has come round many times.
pub const horizon = 366 * minutes_a_day

// `at` is the first minute that the vehicle may not spend here, so it's also when to be gone by.
pub data Violation { at: Minute, ruling: Ruling }

// Counts the minutes from `start` until `end` in which this clause rules the vehicle.
pub spec fn minutes_under(
  signs: [Sign],
  vehicle: Vehicle,
  ruling: Ruling,
  start: Minute,
  end: Minute,
) -> Int {
  decreases max(end - start, 0)

  if end <= start { return 0 }
  earlier = minutes_under(signs, vehicle, ruling, start, end - 1)
  if ruling_at(signs, vehicle, end - 1) == ruling { earlier + 1 } else { earlier }
}

spec fn is_violation(signs: [Sign], vehicle: Vehicle, arrival: Minute, minute: Minute) -> Bool {
  ruling = ruling_at(signs, vehicle, minute) else return false
  match ruling.effect {
    :banned => true
    :limited(limit) => minutes_under(signs, vehicle, ruling, arrival, minute) >= limit
    :allowed => false
  }
}

spec fn keeps_every_limit(signs: [Sign], vehicle: Vehicle, start: Minute, end: Minute) -> Bool {
  every ruling: Ruling {
    if ruling.effect is :limited(limit) {
      minutes_under(signs, vehicle, ruling, start, end) <= limit
    }
  }
}

// Returns none if there's no violation within the horizon.
pub fn first_violation(signs: [Sign], vehicle: Vehicle, arrival: Minute) -> Violation? {
  spec departure = result?.at else (arrival + horizon)
  claim every minute in arrival..departure { not is_violation(signs, vehicle, arrival, minute) }
  claim if result is some(violation) {
    violation.at >= arrival
      and is_violation(signs, vehicle, arrival, violation.at)
      and ruling_at(signs, vehicle, violation.at) == violation.ruling
  }

  // Whoever leaves when they're told is never here during a ban.
  claim every minute in arrival..departure { ruling_at(signs, vehicle, minute)?.effect != :banned }

  // Nor do they spend longer under any limit than it gives.
  claim keeps_every_limit(signs, vehicle, arrival, departure)
  claim every clock: LimitClock {
    minutes_on(signs, vehicle, clock, arrival, departure) <= clock.limit
  }

  end = arrival + horizon
  var now = arrival, counted = Map<Ruling, Int>()
  while now < end {
    invariant arrival <= now <= end and keeps_every_limit(signs, vehicle, arrival, now)
    invariant every minute in arrival..now { not is_violation(signs, vehicle, arrival, minute) }
    invariant every each: Ruling {
      (counted.get(each) else 0) == minutes_under(signs, vehicle, each, arrival, now)
    }

    next = timeline.next_change(signs, now, end)
    prove every each: Ruling {
      every minute in now..=next {
        minutes_under(signs, vehicle, each, arrival, minute)
          == minutes_under(signs, vehicle, each, arrival, now)
            + (if ruling_at(signs, vehicle, now) == each { minute - now } else { 0 })
      }
    } by {
      counts_steadily(signs, vehicle, each, arrival, now, minute)
    }

    if ruling_at(signs, vehicle, now) is some(ruling) {
      used = counted.get(ruling) else 0
      if minutes_left(ruling.effect, used) is some(left) and left < next - now {
        return Violation { at: now + left, ruling }
      }

      counted[ruling] = used + (next - now)
    }

    now = next
  }

  none
}

// Whether the page may say "No limit", which has to hold past the horizon too.
pub fn is_endless(signs: [Sign], vehicle: Vehicle) -> Bool {
  claim if result {
    every arrival: Minute {
      every minute: Minute { not is_violation(signs, vehicle, arrival, minute) }
    }
  }

  signs.all(sign => sign.clauses.all(clause => not clause.can_restrict(vehicle)))
}

// Returns none if there's no end to them.
fn minutes_left(effect: Effect, used: Int) -> Int? {
  match effect {
    :banned => 0
    :limited(limit) => max(limit - used, 0)
    :allowed => none
  }
}

// While the ruling stays the same, its count goes up with the clock, and every other stands still.
pub proof fn counts_steadily(
  signs: [Sign],
  vehicle: Vehicle,
  ruling: Ruling,
  arrival: Minute,
  start: Minute,
  end: Minute,
) {
  require arrival <= start <= end
  decreases end - start
  require every minute in start..end {
    ruling_at(signs, vehicle, minute) == ruling_at(signs, vehicle, start)
  }

  claim minutes_under(signs, vehicle, ruling, arrival, end)
    == minutes_under(signs, vehicle, ruling, arrival, start)
      + (if ruling_at(signs, vehicle, start) == ruling { end - start } else { 0 })

  if start < end {
    counts_steadily(signs, vehicle, ruling, arrival, start, end - 1)
  }
}

// Returns the first minute from `start` on at which the vehicle isn't banned, within the horizon.
pub fn next_opening(signs: [Sign], vehicle: Vehicle, start: Minute) -> Minute? {
  claim every minute in start..(result else (start + horizon)) {
    ruling_at(signs, vehicle, minute)?.effect == :banned
  }

  claim if result is some(minute) {
    minute >= start and ruling_at(signs, vehicle, minute)?.effect != :banned
  }

  var now = start
  while now < start + horizon {
    if ruling_at(signs, vehicle, now)?.effect != :banned { return now }
    now = timeline.next_change(signs, now, start + horizon)
  }

  none
}
