// Cuts time into periods, in each of which one clause rules a vehicle, or none does.
import ./calendar { Minute }
import ./clause { Clause, Vehicle }
import ./clocks { LimitClock, is_running }
import ./precedence { Curb, Ruling, ruling_at }

// It includes `start` and leaves out `end`.
pub data Period { key start: Minute, end: Minute, ruling: Ruling? }

pub fn Period.minutes(self) -> Int { @end - @start }

// Returns the next minute at which the ruling could change, or else `end`.
pub fn next_change(curb: Curb, minute: Minute, end: Minute) -> Minute {
  require minute < end
  claim minute < result <= end
  claim every vehicle: Vehicle {
    every later in minute..result {
      ruling_at(curb, vehicle, later) == ruling_at(curb, vehicle, minute)
    }
  }

  claim every vehicle: Vehicle {
    every clock: LimitClock {
      every later in minute..result {
        is_running(curb, vehicle, clock, later) == is_running(curb, vehicle, clock, minute)
      }
    }
  }

  // No clause begins or ends before then, even one that's outranked.
  claim every sign in curb.signs { are_steady(sign.clauses, minute, result) }

  var earliest = end
  for i, sign in curb.signs {
    invariant every above in curb.signs[..i] { are_steady(above.clauses, minute, earliest) }

    spec before = earliest
    for j, clause in sign.clauses {
      invariant minute < earliest <= before and are_steady(sign.clauses[..j], minute, earliest)

      earliest = min(earliest, clause.schedule.next_change(minute))
    }
  }

  earliest
}

spec fn are_steady(clauses: [Clause], minute: Minute, until: Minute) -> Bool {
  every clause in clauses { until <= clause.schedule.next_change(minute) }
}

pub fn periods(curb: Curb, vehicle: Vehicle, start: Minute, end: Minute) -> List<Period> {
  require start <= end

  // They fill the time with no gap or overlap, and each is right for every minute in it.
  claim (result.first()?.start else end) == start and (result.last()?.end else start) == end
  claim every i in 1..result.size { result[i - 1].end == result[i].start }
  claim every period in result {
    period.start < period.end and every minute in period.start..period.end {
      ruling_at(curb, vehicle, minute) == period.ruling
    }
  }

  var found = List<Period>(), now = start
  while now < end {
    ruling = ruling_at(curb, vehicle, now)
    next = next_change(curb, now, end)
    if not found.is_empty() and found[found.size - 1].ruling == ruling {
      found[found.size - 1].end = next
    } else {
      found.push(Period { start: now, end: next, ruling })
    }

    now = next
  }

  found
}
