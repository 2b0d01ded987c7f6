// The clocks that time a stay. The spec functions say what each one counts, a minute at a time.
import ./calendar { Minute }
import ./clause { Clause, Limit, Vehicle }
import ./holiday { Holiday }
import ./precedence { Curb, Ruling, ruling_at }

// Limits of the same length on one sign share a clock. `sign` is a position.
pub data LimitClock { sign: Size, limit: Limit }

spec fn has_limit(
  clauses: [Clause],
  holidays: [Holiday],
  vehicle: Vehicle,
  limit: Limit,
  minute: Minute,
) -> Bool {
  any clause in clauses { clause.effect(holidays, vehicle, minute) == :limited(limit) }
}

// Its sign decides, and a limit of its length on that sign applies, even if a shorter one rules.
pub spec fn is_running(curb: Curb, vehicle: Vehicle, clock: LimitClock, minute: Minute) -> Bool {
  ruling_at(curb, vehicle, minute)?.sign == clock.sign
    and has_limit(curb.signs[clock.sign].clauses, curb.holidays, vehicle, clock.limit, minute)
}

// Counts the minutes from `start` until `end` in which this clock runs.
pub spec fn minutes_on(
  curb: Curb,
  vehicle: Vehicle,
  clock: LimitClock,
  start: Minute,
  end: Minute,
) -> Int {
  decreases max(end - start, 0)

  if end <= start { return 0 }
  earlier = minutes_on(curb, vehicle, clock, start, end - 1)
  if is_running(curb, vehicle, clock, end - 1) { earlier + 1 } else { earlier }
}

// While the same clocks run, their counts go up with the time, and every other stands still.
pub proof fn counts_steadily(
  curb: Curb,
  vehicle: Vehicle,
  clock: LimitClock,
  arrival: Minute,
  start: Minute,
  end: Minute,
) {
  require arrival <= start <= end
  decreases end - start
  require every minute in start..end {
    is_running(curb, vehicle, clock, minute) == is_running(curb, vehicle, clock, start)
  }

  claim minutes_on(curb, vehicle, clock, arrival, end)
    == minutes_on(curb, vehicle, clock, arrival, start)
      + (if is_running(curb, vehicle, clock, start) { end - start } else { 0 })

  if start < end {
    counts_steadily(curb, vehicle, clock, arrival, start, end - 1)
  }
}

// The clause that rules at some minute, and the clocks that are running then.
pub data InForce { ruling: Ruling?, clocks: List<LimitClock> }

pub spec fn InForce.holds(self, curb: Curb, vehicle: Vehicle, minute: Minute) -> Bool {
  @ruling == ruling_at(curb, vehicle, minute) and every clock: LimitClock {
    @clocks.has(clock) == is_running(curb, vehicle, clock, minute)
  }
}

// The shortest comes first, and none is repeated.
pub spec fn are_in_order(clocks: [LimitClock]) -> Bool {
  every later in 0..clocks.size {
    every earlier in 0..later { clocks[earlier].limit < clocks[later].limit }
  }
}

pub fn in_force(curb: Curb, vehicle: Vehicle, minute: Minute) -> InForce {
  claim result.holds(curb, vehicle, minute) and are_in_order(result.clocks)

  ruling = ruling_at(curb, vehicle, minute)
  if ruling is some(Ruling { sign, effect, .. }) and effect != :allowed {
    return InForce {
      ruling,
      clocks: clocks_on(curb.signs[sign].clauses, curb.holidays, sign, vehicle, minute),
    }
  }

  InForce { ruling, clocks: [] }
}

fn clocks_on(
  clauses: [Clause],
  holidays: [Holiday],
  sign: Size,
  vehicle: Vehicle,
  minute: Minute,
) -> List<LimitClock> {
  claim are_in_order(result) and every clock: LimitClock {
    result.has(clock)
      == (clock.sign == sign and has_limit(clauses, holidays, vehicle, clock.limit, minute))
  }

  var clocks = List<LimitClock>()
  for at, clause in clauses {
    invariant every clock: LimitClock {
      clocks.has(clock)
        == (clock.sign == sign and has_limit(clauses[..at], holidays, vehicle, clock.limit, minute))
    }

    invariant every later in 0..clocks.size {
      every earlier in 0..later { clocks[earlier].limit != clocks[later].limit }
    }

    some(:limited(limit)) = clause.effect(holidays, vehicle, minute) else continue
    if not clocks.has(LimitClock { sign, limit }) { clocks.push(LimitClock { sign, limit }) }
  }

  clocks.sorted_by(clock => clock.limit)
}

// The minutes that each clock has counted so far in a stay.
pub type Tally { counted: Map<LimitClock, Int> }

pub fn Tally.new() -> Tally { Tally { counted: Map() } }

pub spec fn Tally.used(self, clock: LimitClock) -> Int { @counted.get(clock) else 0 }

pub spec fn Tally.is_right(
  self,
  curb: Curb,
  vehicle: Vehicle,
  arrival: Minute,
  now: Minute,
) -> Bool {
  every clock: LimitClock {
    @used(clock) == minutes_on(curb, vehicle, clock, arrival, now)
  }
}

pub fn Tally.left(self, clock: LimitClock) -> Int { clock.limit - (@counted.get(clock) else 0) }

pub fn Tally.run(edit self, clocks: [LimitClock], minutes: Int) {
  proved require are_in_order(clocks)
  claim every clock: LimitClock {
    @used(clock) == (old self).used(clock) + (if clocks.has(clock) { minutes } else { 0 })
  }

  for at, running in clocks {
    invariant every clock: LimitClock {
      @used(clock) == (old self).used(clock) + (if clocks[..at].has(clock) { minutes } else { 0 })
    }

    @counted.get_or_insert(running, 0) += minutes
  }
}
