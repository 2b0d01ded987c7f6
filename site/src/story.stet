// Tells a stay step by step, so that an officer can explain the answer to a driver.
import ./calendar { Minute }
import ./clause { Limit, Vehicle, VehicleKind }
import ./precedence { Ruling, Sign, ruling_at }
import ./stay { Violation, minutes_under }
import ./time_words { length }
import ./timeline
import ./wording

pub type Offense = used_up(Limit) | reserved_for(VehicleKind) | banned

pub type Note =
  | uncounted(minutes: Int)
  | counted(minutes: Int, left: Int)
  | violation(offense: Offense, lifted_by: List<Text>)

pub data Step { key start: Minute, ruling: Ruling?, note: Note }

spec fn Step.minutes(self) -> Int {
  match @note {
    :uncounted(minutes) | :counted(minutes, _) => minutes
    :violation(_, _) => 0
  }
}

spec fn counted_under(told: [Step], ruling: Ruling) -> Int {
  told.sum(step => if step.ruling == ruling { step.minutes() } else { 0 })
}

// The step's clause rules throughout. If that's a limit, the step counts, and says what's left.
spec fn Step.is_true(self, signs: [Sign], vehicle: Vehicle, arrival: Minute, end: Minute) -> Bool {
  @start < end
    and @minutes() == end - @start
    and (every minute in @start..end { ruling_at(signs, vehicle, minute) == @ruling })
    and if @ruling is some(ruling) and ruling.effect is :limited(limit) {
      @note is :counted(_, left)
        and left == limit - minutes_under(signs, vehicle, ruling, arrival, end)
    } else {
      @note is :uncounted(_)
    }
}

// The offense and the permits are those of the clause that rules, and the vehicle has none of them.
spec fn Step.gives_reason(self, signs: [Sign], vehicle: Vehicle) -> Bool {
  :violation(offense, lifted_by) = @note else return false
  ruling = ruling_at(signs, vehicle, @start) else return false
  clause = signs[ruling.sign].clauses[ruling.clause]
  is_right_offense = match offense {
    :used_up(limit) => ruling.effect == :limited(limit)
    :reserved_for(kind) =>
      clause.rule is :zone(its_kind, _) and its_kind == kind and kind != vehicle.kind
    :banned => ruling.effect == :banned and clause.rule is not :zone(_, _)
  }

  is_right_offense and lifted_by == clause.except_permits and not clause.is_lifted_for(vehicle)
}

// The last step is the violation.
pub fn steps(signs: [Sign], vehicle: Vehicle, arrival: Minute, violation: Violation) -> List<Step> {
  claim result.first()?.start == arrival
  claim every i in 1..result.size {
    result[i - 1].is_true(signs, vehicle, arrival, result[i].start)
  }

  claim result.last()?.start == violation.at and result.last()?.ruling == violation.ruling

  // The steps add up to the stay that the answer gives.
  claim result.sum(step => step.minutes()) == violation.at - arrival

  // Given the real answer, the reason is true, no step overdraws a limit, and one that's said to be
  // used up was counted to its last minute.
  claim if stay.first_violation(signs, vehicle, arrival) returns some(answer)
      and answer == violation {
    result[result.size - 1].gives_reason(signs, vehicle)
      and (every step in result {
        if step.note is :counted(_, left) { left >= 0 }
      })
      and if answer.ruling.effect is :limited(limit) {
        counted_under(result, answer.ruling) == limit
      }
  }

  var told = List<Step>(), counted = Map<Ruling, Int>()
  spec var now = arrival
  periods = timeline.periods(signs, vehicle, arrival, violation.at)
  for at, period in periods {
    invariant told.size == at
      and arrival <= now
      and now == (periods.get(at)?.start else violation.at)
    invariant every i in 0..at {
      told[i].start == periods[i].start and told[i].is_true(signs, vehicle, arrival, periods[i].end)
    }

    invariant told.sum(step => step.minutes()) == now - arrival
    invariant counted_under(told, violation.ruling)
      == minutes_under(signs, vehicle, violation.ruling, arrival, now)
    invariant every each: Ruling {
      if each.effect is :limited(_) {
        (counted.get(each) else 0) == minutes_under(signs, vehicle, each, arrival, now)
      }
    }

    invariant every step in told {
      if step.note is :counted(_, left) {
        step.ruling is some(ruling)
          and ruling.effect is :limited(limit)
          and left >= limit - (counted.get(ruling) else 0)
      }
    }

    prove every each: Ruling {
      minutes_under(signs, vehicle, each, arrival, period.end)
        == minutes_under(signs, vehicle, each, arrival, period.start)
          + (if period.ruling == each { period.end - period.start } else { 0 })
    } by {
      stay.counts_steadily(signs, vehicle, each, arrival, period.start, period.end)
    }

    var note = Note.uncounted(period.minutes())
    if period.ruling is some(ruling) and ruling.effect is :limited(limit) {
      used = (counted.get(ruling) else 0) + period.minutes()
      counted[ruling] = used
      note = :counted(period.minutes(), limit - used)
    }

    told.push(Step { start: period.start, ruling: period.ruling, note })
    spec now = period.end
  }

  told.push(Step {
    start: violation.at,
    ruling: violation.ruling,
    note: reason(signs, violation.ruling),
  })

  told
}

fn reason(signs: [Sign], ruling: Ruling) -> Note {
  clause = ruling.clause_in(signs)
  offense: Offense = match (ruling.effect, clause.rule) {
    (:limited(limit), _) => :used_up(limit)
    (_, :zone(kind, _)) => :reserved_for(kind)
    else => :banned
  }

  :violation(offense, clause.except_permits)
}

pub fn Note.text(self) -> Text {
  match self {
    :uncounted(minutes) => "{length(minutes)}, with no clock running."
    :counted(minutes, left) => "{length(minutes)} counted, which leaves {length(left)}."
    :violation(offense, []) => "{offense.text()} No permit lifts this."
    :violation(offense, permits) =>
      "{offense.text()} Permit {permits.join(" or ")} would lift this."
  }
}

fn Offense.text(self) -> Text {
  match self {
    :used_up(limit) => "The {wording.limit(limit)} limit is used up."
    :reserved_for(kind) => "The curb is reserved for {kind.plural}."
    :banned => "The vehicle is banned."
  }
}
