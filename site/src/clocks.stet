// The clocks that time a stay. The spec functions say what each one counts, a minute at a time.
import ./calendar { Minute }
import ./clause { Limit, Vehicle }
import ./precedence { Sign, ruling_at }

// Limits of the same length on one sign share a clock. `sign` is a position.
pub data LimitClock { sign: Size, limit: Limit }

// Its sign decides, and a limit of its length on that sign applies, even if a shorter one rules.
pub spec fn is_running(signs: [Sign], vehicle: Vehicle, clock: LimitClock, minute: Minute) -> Bool {
  ruling_at(signs, vehicle, minute)?.sign == clock.sign
    and any clause in signs[clock.sign].clauses {
      clause.effect(vehicle, minute) == :limited(clock.limit)
    }
}

// Counts the minutes from `start` until `end` in which this clock runs.
pub spec fn minutes_on(
  signs: [Sign],
  vehicle: Vehicle,
  clock: LimitClock,
  start: Minute,
  end: Minute,
) -> Int {
  decreases max(end - start, 0)

  if end <= start { return 0 }
  earlier = minutes_on(signs, vehicle, clock, start, end - 1)
  if is_running(signs, vehicle, clock, end - 1) { earlier + 1 } else { earlier }
}
