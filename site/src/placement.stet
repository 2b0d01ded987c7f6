// Where a new sign goes on a pole, and proofs of what it can't do from there. They hold for any two
// lists of signs that `is_added` relates, as `Pole.add_sign` claims of its own.
import ./calendar { Minute }
import ./clause { Clause, Limit, Vehicle, VehicleKind }
import ./clocks { LimitClock, minutes_on }
import ./precedence { Curb, Sign, is_silent, ruling_at }
import ./stay { Grace }

// A new sign goes as high as it can without setting a ban aside, or if it has only time limits, a
// shorter one of those.
pub fn position_for(clauses: [Clause], signs: [Sign]) -> Size {
  lowest = signs.find_last_where(sign => stays_above(sign, clauses))
  if lowest is some(above) { above + 1 } else { 0 }
}

// Whether a new sign with these clauses has to go under this one.
fn stays_above(sign: Sign, clauses: [Clause]) -> Bool {
  if are_all_bans(clauses) { return false }
  can_ban(sign) or (are_all_limits(clauses) and has_shorter_limit(sign, clauses))
}

fn can_ban(sign: Sign) -> Bool {
  sign.clauses.any(clause => VehicleKind.all.any(kind => clause.rule.effect_on(kind) == :banned))
}

// A zone isn't among these, since it lets its own vehicles park.
fn are_all_bans(clauses: [Clause]) -> Bool {
  claim result == every clause in clauses {
    every kind: VehicleKind { clause.rule.effect_on(kind) == :banned }
  }

  clauses.all(clause => clause.rule is :no_parking | :no_stopping | :street_cleaning | :permit_only)
}

fn are_all_limits(clauses: [Clause]) -> Bool {
  clauses.all(clause => clause.rule is :time_limit(_))
}

fn has_shorter_limit(sign: Sign, clauses: [Clause]) -> Bool {
  sign.clauses.any(
    posted => posted.rule is :time_limit(limit)
      and clauses.any(added => added.rule is :time_limit(longer) and limit < longer)
  )
}

pub spec fn is_added(before: [Sign], after: [Sign], position: Size, clauses: [Clause]) -> Bool {
  position < after.size
    and after[position].clauses == clauses
    and after.without(position) == before
    and (position == 0 or stays_above(after[position - 1], clauses))
    and every below in after[position + 1..] { not stays_above(below, clauses) }
}

// Whoever is banned by a new sign of bans is banned by the pole.
pub proof fn a_new_ban_holds(
  before: Curb,
  after: Curb,
  position: Size,
  clauses: [Clause],
  vehicle: Vehicle,
  minute: Minute,
) {
  require is_added(before.signs, after.signs, position, clauses) and are_all_bans(clauses)
  require after.holidays == before.holidays
  require any clause in clauses { clause.effect(after.holidays, vehicle, minute) is not none }
  claim ruling_at(after, vehicle, minute)?.effect == :banned
}

// Nobody may stay longer because a sign of bans was added.
pub proof fn a_new_ban_never_puts_off_a_violation(
  before: Curb,
  after: Curb,
  position: Size,
  clauses: [Clause],
  vehicle: Vehicle,
  arrival: Minute,
) {
  require is_added(before.signs, after.signs, position, clauses) and are_all_bans(clauses)
  require after.holidays == before.holidays
  claim if stay.first_violation(before, vehicle, arrival) returns some(earlier) {
    if stay.first_violation(after, vehicle, arrival) returns found {
      found is some(violation) and violation.at <= earlier.at
    }
  }

  prove every end: Minute {
    every clock: LimitClock {
      if clock.sign < before.signs.size and every minute in arrival..end {
        is_silent(after.signs[0], after.holidays, vehicle, minute)
      } {
        minutes_on(after, vehicle, LimitClock { ..clock, sign: clock.sign + 1 }, arrival, end)
          == minutes_on(before, vehicle, clock, arrival, end)
      }
    }
  } by {
    a_silent_sign_changes_no_count(before, after, vehicle, clock, arrival, end)
  }
}

// Nor with grace, which the new sign can only cut short.
pub proof fn a_new_ban_never_puts_off_the_end_of_grace(
  before: Curb,
  after: Curb,
  position: Size,
  clauses: [Clause],
  vehicle: Vehicle,
  arrival: Minute,
  grace: Grace,
) {
  require is_added(before.signs, after.signs, position, clauses) and are_all_bans(clauses)
  require after.holidays == before.holidays
  claim if stay.first_violation(before, vehicle, arrival) returns some(earlier) {
    if stay.first_violation(after, vehicle, arrival) returns found {
      found is some(violation)
        and violation.departure(after, vehicle, grace) <= earlier.departure(before, vehicle, grace)
    }
  }

  a_new_ban_never_puts_off_a_violation(before, after, position, clauses, vehicle, arrival)

  // The old departure came after the whole grace, or at a ban, which still holds.
  prove if stay.first_violation(before, vehicle, arrival) returns some(earlier) {
    departure = earlier.departure(before, vehicle, grace)
    departure == earlier.at + grace or ruling_at(before, vehicle, departure)?.effect == :banned
  }

  prove every minute: Minute {
    if ruling_at(before, vehicle, minute)?.effect == :banned {
      ruling_at(after, vehicle, minute)?.effect == :banned
    }
  }
}

// While a sign on top has nothing to say, each clock below it counts as it would without that sign.
proof fn a_silent_sign_changes_no_count(
  before: Curb,
  after: Curb,
  vehicle: Vehicle,
  clock: LimitClock,
  start: Minute,
  end: Minute,
) {
  require after.signs.size == before.signs.size + 1
    and after.signs[1..] == before.signs
    and after.holidays == before.holidays
    and clock.sign < before.signs.size
  require every minute in start..end { is_silent(after.signs[0], after.holidays, vehicle, minute) }
  decreases max(end - start, 0)
  claim minutes_on(after, vehicle, LimitClock { ..clock, sign: clock.sign + 1 }, start, end)
    == minutes_on(before, vehicle, clock, start, end)

  if start < end {
    a_silent_sign_changes_no_count(before, after, vehicle, clock, start, end - 1)
  }
}

// A limit that ruled still does, if a new sign of limits has a longer one.
pub proof fn a_new_limit_cancels_no_shorter_one(
  before: Curb,
  after: Curb,
  position: Size,
  clauses: [Clause],
  vehicle: Vehicle,
  minute: Minute,
  limit: Limit,
) {
  require is_added(before.signs, after.signs, position, clauses) and are_all_limits(clauses)
  require after.holidays == before.holidays
  require any clause in clauses { clause.rule is :time_limit(longer) and longer > limit }
  require ruling_at(before, vehicle, minute)?.effect == :limited(limit)
  claim ruling_at(after, vehicle, minute) == ruling_at(before, vehicle, minute)
}
