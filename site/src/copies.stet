// When a saved pole counts as a copy of one that was sent, and proofs that it then gives the same
// answers.
import ./calendar { Day, Minute }
import ./clause { Clause, Vehicle }
import ./clocks { LimitClock, is_running, minutes_on }
import ./holiday { is_holiday }
import ./pole { Pole }
import ./precedence { Curb, ruling_at }
import ./stay

// They have the same signs in the same order, the same holidays in any order, and the same grace.
pub fn is_copy(kept: Pole, sent: Pole) -> Bool {
  kept.clauses() == sent.clauses()
    and kept.grace == sent.grace
    and kept.holidays.all(holiday => sent.holidays.has(holiday))
    and sent.holidays.all(holiday => kept.holidays.has(holiday))
}

// Whoever opens a link gets the sender's answers, from a new pole or from a copy that they had.
pub proof fn a_copy_gives_the_same_answers(
  kept: Pole,
  sent: Pole,
  vehicle: Vehicle,
  arrival: Minute,
) {
  require is_copy(kept, sent)
  claim every minute: Minute {
    ruling_at(kept.curb(), vehicle, minute) == ruling_at(sent.curb(), vehicle, minute)
  }

  claim if stay.first_violation(kept.curb(), vehicle, arrival) returns found {
    if stay.first_violation(sent.curb(), vehicle, arrival) returns theirs { found == theirs }
  }

  prove are_alike(kept.curb(), sent.curb())
  prove every minute: Minute { rule_alike(kept.curb(), sent.curb(), vehicle, minute) } by {
    alike_curbs_rule_alike(kept.curb(), sent.curb(), vehicle, minute)
  }

  prove every end: Minute {
    every clock: LimitClock {
      minutes_on(kept.curb(), vehicle, clock, arrival, end)
        == minutes_on(sent.curb(), vehicle, clock, arrival, end)
    }
  } by {
    alike_curbs_count_alike(kept.curb(), sent.curb(), vehicle, clock, arrival, end)
  }

  prove every minute: Minute {
    stay.is_violation(kept.curb(), vehicle, arrival, minute)
      == stay.is_violation(sent.curb(), vehicle, arrival, minute)
  }

  prove every violation: stay.Violation {
    violation.is_real(kept.curb(), vehicle, arrival)
      == violation.is_real(sent.curb(), vehicle, arrival)
  }

  prove if stay.first_violation(kept.curb(), vehicle, arrival) returns found {
    if stay.first_violation(sent.curb(), vehicle, arrival) returns theirs {
      found?.at == theirs?.at
    }
  }

  prove if stay.first_violation(kept.curb(), vehicle, arrival) returns some(found) {
    if stay.first_violation(sent.curb(), vehicle, arrival) returns some(theirs) {
      (stay.Violation { at: found.at, ruling: theirs.ruling }).is_real(
        kept.curb(),
        vehicle,
        arrival,
      )
        and (stay.Violation { at: theirs.at, ruling: found.ruling }).is_real(
          sent.curb(),
          vehicle,
          arrival,
        )
    }
  }
}

// They're told to leave at the same time too, whatever grace their other poles have.
pub proof fn a_copy_gives_the_same_departure(
  kept: Pole,
  sent: Pole,
  vehicle: Vehicle,
  arrival: Minute,
) {
  require is_copy(kept, sent)
  claim if stay.first_violation(kept.curb(), vehicle, arrival) returns found {
    if stay.first_violation(sent.curb(), vehicle, arrival) returns theirs {
      found?.departure(kept.curb(), vehicle, kept.grace)
        == theirs?.departure(sent.curb(), vehicle, sent.grace)
    }
  }

  a_copy_gives_the_same_answers(kept, sent, vehicle, arrival)
}

spec fn are_alike(one: Curb, other: Curb) -> Bool {
  one.signs.size == other.signs.size
    and (every i in 0..one.signs.size { one.signs[i].clauses == other.signs[i].clauses })
    and every day: Day {
      is_holiday(one.holidays, day) == is_holiday(other.holidays, day)
    }
}

spec fn rule_alike(one: Curb, other: Curb, vehicle: Vehicle, minute: Minute) -> Bool {
  ruling_at(one, vehicle, minute) == ruling_at(other, vehicle, minute)
    and (every clock: LimitClock {
      is_running(one, vehicle, clock, minute) == is_running(other, vehicle, clock, minute)
    })
    and every i in 0..one.signs.size {
      every j in 0..one.signs[i].clauses.size {
        one.signs[i].clauses[j].effect(one.holidays, vehicle, minute)
          == other.signs[i].clauses[j].effect(other.holidays, vehicle, minute)
      }
    }
}

proof fn alike_curbs_rule_alike(one: Curb, other: Curb, vehicle: Vehicle, minute: Minute) {
  require are_alike(one, other)
  claim rule_alike(one, other, vehicle, minute)

  prove every clause: Clause {
    clause.effect(one.holidays, vehicle, minute) == clause.effect(other.holidays, vehicle, minute)
  }
}

proof fn alike_curbs_count_alike(
  one: Curb,
  other: Curb,
  vehicle: Vehicle,
  clock: LimitClock,
  start: Minute,
  end: Minute,
) {
  require are_alike(one, other)
  decreases max(end - start, 0)
  claim minutes_on(one, vehicle, clock, start, end) == minutes_on(other, vehicle, clock, start, end)

  if start < end {
    alike_curbs_rule_alike(one, other, vehicle, end - 1)
    alike_curbs_count_alike(one, other, vehicle, clock, start, end - 1)
  }
}
