// How long a vehicle may stay. The spec functions say what a violation is, a minute at a time, and
// `first_violation` is proved to agree with them, though it jumps from one change to the next.
import ./calendar { Minute, horizon_days, minutes_a_day }
import ./clause { Effect, Vehicle }
import ./clocks { LimitClock, Tally, is_running, minutes_on }
import ./precedence { Curb, Ruling, ruling_at }
import ./timeline

// How far a search looks ahead, in minutes.
pub const horizon = horizon_days * minutes_a_day

// The minutes that a pole gives after a time limit runs out.
pub type Grace = Int where it is 0 | 5 | 10 | 15

// `at` is the first minute that the signs don't let the vehicle spend here.
// `ruling` is the clause that it would break, which needn't be the strictest on its sign.
pub data Violation { at: Minute, ruling: Ruling }

pub spec fn is_violation(curb: Curb, vehicle: Vehicle, arrival: Minute, minute: Minute) -> Bool {
  ruling_at(curb, vehicle, minute)?.effect == :banned or any clock: LimitClock {
    is_running(curb, vehicle, clock, minute)
      and minutes_on(curb, vehicle, clock, arrival, minute) >= clock.limit
  }
}

// The clause is on the sign that decides, and either bans the vehicle or has a used-up limit.
pub spec fn Violation.is_real(self, curb: Curb, vehicle: Vehicle, arrival: Minute) -> Bool {
  Ruling { sign, clause, effect } = @ruling
  ruling_at(curb, vehicle, @at)?.sign == sign
    and clause < curb.signs[sign].clauses.size
    and curb.signs[sign].clauses[clause].effect(curb.holidays, vehicle, @at) == effect
    and match effect {
      :banned => true
      :limited(limit) =>
        minutes_on(curb, vehicle, LimitClock { sign, limit }, arrival, @at) >= limit
      :allowed => false
    }
}

// Of the clauses that are broken at once, a ban is named, or else the shortest limit. A tie goes to
// the first on the sign.
pub spec fn Violation.names_the_strictest(
  self,
  curb: Curb,
  vehicle: Vehicle,
  arrival: Minute,
) -> Bool {
  every other: Ruling {
    if (Violation { at: @at, ruling: other }).is_real(curb, vehicle, arrival) {
      @ruling.effect.is_stricter_than(other.effect)
        or (@ruling.effect == other.effect and @ruling.clause <= other.clause)
    }
  }
}

spec fn keeps_every_limit(curb: Curb, vehicle: Vehicle, start: Minute, end: Minute) -> Bool {
  every clock: LimitClock { minutes_on(curb, vehicle, clock, start, end) <= clock.limit }
}

// Returns none if there's no violation within that many minutes.
pub fn first_violation(
  curb: Curb,
  vehicle: Vehicle,
  arrival: Minute,
  within: Size = horizon,
) -> Violation? {
  spec lawful_until = result?.at else (arrival + within)
  claim every minute in arrival..lawful_until { not is_violation(curb, vehicle, arrival, minute) }
  claim if result is some(violation) {
    arrival <= violation.at < arrival + within
      and is_violation(curb, vehicle, arrival, violation.at)
      and violation.is_real(curb, vehicle, arrival)
      and violation.names_the_strictest(curb, vehicle, arrival)
  }

  // Whoever leaves by then is never here during a ban.
  claim every minute in arrival..lawful_until {
    ruling_at(curb, vehicle, minute)?.effect != :banned
  }

  // Nor do they spend longer under any limit than it gives.
  claim keeps_every_limit(curb, vehicle, arrival, lawful_until)

  end = arrival + within
  var now = arrival, tally = Tally()
  while now < end {
    invariant arrival <= now <= end and keeps_every_limit(curb, vehicle, arrival, now)
    invariant every minute in arrival..now { not is_violation(curb, vehicle, arrival, minute) }
    invariant tally.is_right(curb, vehicle, arrival, now)

    current = clocks.in_force(curb, vehicle, now)
    if current.ruling is some(ruling) and ruling.effect == :banned {
      return Violation { at: now, ruling }
    }

    next = timeline.next_change(curb, now, end)
    prove every clock: LimitClock {
      every minute in now..=next {
        minutes_on(curb, vehicle, clock, arrival, minute)
          == minutes_on(curb, vehicle, clock, arrival, now)
            + (if is_running(curb, vehicle, clock, now) { minute - now } else { 0 })
      }
    } by {
      clocks.counts_steadily(curb, vehicle, clock, arrival, now, minute)
    }

    if current.clocks.min_by(clock => (tally.left(clock), clock.limit)) is some(soonest)
        and tally.left(soonest) < next - now {
      at = now + tally.left(soonest)
      prove every minute in now..at { not is_violation(curb, vehicle, arrival, minute) }
      prove every clock: LimitClock {
        if is_running(curb, vehicle, clock, at)
            and minutes_on(curb, vehicle, clock, arrival, at) >= clock.limit {
          clock.limit >= soonest.limit
        }
      }

      return Violation { at, ruling: first_limit_on(curb, vehicle, soonest, at) }
    }

    tally.run(current.clocks, next - now)
    now = next
  }

  none
}

// Finds the first clause that keeps this clock running.
fn first_limit_on(curb: Curb, vehicle: Vehicle, clock: LimitClock, minute: Minute) -> Ruling {
  proved require is_running(curb, vehicle, clock, minute)

  effect = Effect.limited(clock.limit)
  position = curb.signs[clock.sign].clauses.find_where(
    clause => clause.effect(curb.holidays, vehicle, minute) == effect
  )
  Ruling { sign: clock.sign, clause: position else panic("the clock isn't running"), effect }
}

// When to be gone by. Grace follows a used-up limit by the clock face, but it stops where a ban
// begins, since nobody may be told to stay into one.
pub fn Violation.departure(self, curb: Curb, vehicle: Vehicle, grace: Grace) -> Minute {
  spec is_limit = @ruling.effect is :limited(_)
  claim @at <= result <= @at + grace
  claim if not is_limit { result == @at }
  claim every minute in @at..result { ruling_at(curb, vehicle, minute)?.effect != :banned }

  // Only a ban keeps any of it back.
  claim if is_limit and result < @at + grace { ruling_at(curb, vehicle, result)?.effect == :banned }

  if @ruling.effect is not :limited(_) { return @at }
  for minute in @at..@at + grace {
    if ruling_at(curb, vehicle, minute)?.effect == :banned { return minute }
  }

  @at + grace
}

// Whoever leaves when they're told is never here during a ban, whatever the grace.
pub proof fn nobody_is_told_to_stay_into_a_ban(
  curb: Curb,
  vehicle: Vehicle,
  arrival: Minute,
  grace: Grace,
) {
  claim if first_violation(curb, vehicle, arrival) returns some(violation) {
    every minute in arrival..violation.departure(curb, vehicle, grace) {
      ruling_at(curb, vehicle, minute)?.effect != :banned
    }
  }
}

// Whether the page may say "No limit", which has to hold past the horizon too.
pub fn is_endless(curb: Curb, vehicle: Vehicle, arrival: Minute) -> Bool {
  claim if result {
    every start: Minute {
      every minute: Minute {
        minute < arrival or not is_violation(curb, vehicle, start, minute)
      }
    }
  }

  curb.signs.all(
    sign => sign.clauses.all(
      clause => not clause.can_restrict(vehicle) or clause.schedule.has_expired(arrival)
    )
  )
}

// Returns the first minute from `start` on at which the vehicle isn't banned, within the horizon.
pub fn next_opening(curb: Curb, vehicle: Vehicle, start: Minute) -> Minute? {
  claim every minute in start..(result else (start + horizon)) {
    ruling_at(curb, vehicle, minute)?.effect == :banned
  }

  claim if result is some(minute) {
    minute >= start and ruling_at(curb, vehicle, minute)?.effect != :banned
  }

  var now = start
  while now < start + horizon {
    if ruling_at(curb, vehicle, now)?.effect != :banned { return now }
    now = timeline.next_change(curb, now, start + horizon)
  }

  none
}
