// What each sign is doing at a given minute, and why it's quiet if it is.
import ./calendar { Minute }
import ./clause { Vehicle }
import ./precedence { Curb, is_silent, ruling_at }
import ./schedule
import ./stay

pub table Standing | label: Str {
  expired          | "Expired"
  rules            | "Rules on arrival"
  outranked        | "Outranked on arrival"
  lifted           | "Lifted by permit"
  lifted_for_now   | "Lifted on arrival"
  for_others       | "Not for this vehicle"
  off              | "Inactive on arrival"
}

// What each tag tells an officer.
spec fn Standing.is_true_of(
  self,
  curb: Curb,
  position: Size,
  vehicle: Vehicle,
  minute: Minute,
) -> Bool {
  clauses = curb.signs[position].clauses
  applies = not is_silent(curb.signs[position], curb.holidays, vehicle, minute)
  is_for_it = any clause in clauses { clause.is_for(vehicle.kind) }
  is_in_hours = any clause in clauses {
    clause.is_for(vehicle.kind) and clause.schedule.covers(curb.holidays, minute)
  }

  can_bind_it = any clause in clauses {
    clause.is_for(vehicle.kind) and not clause.is_lifted_for(vehicle)
  }

  is_over = every clause in clauses { schedule.is_over(clause.schedule, minute) }
  if is_over { return self == :expired }
  match self {
    :expired => false
    :rules => ruling_at(curb, vehicle, minute)?.sign == position
    :outranked =>
      applies and ruling_at(curb, vehicle, minute) is some(ruling) and ruling.sign < position
    :lifted => is_for_it and not can_bind_it
    :lifted_for_now => can_bind_it and is_in_hours and not applies
    :for_others => not is_for_it
    :off => can_bind_it and not is_in_hours
  }
}

pub fn of_sign(curb: Curb, position: Size, vehicle: Vehicle, minute: Minute) -> Standing {
  require position < curb.signs.size
  claim result.is_true_of(curb, position, vehicle, minute)

  sign = curb.signs[position]
  if sign.clauses.all(clause => clause.schedule.has_expired(minute)) { return :expired }
  if ruling_at(curb, vehicle, minute)?.sign == position { return :rules }
  if sign.strictest(curb.holidays, vehicle, minute) is not none { return :outranked }

  addressed = sign.clauses.filter(clause => clause.is_for(vehicle.kind))
  if addressed.is_empty() { return :for_others }
  if addressed.all(clause => clause.is_lifted_for(vehicle)) { return :lifted }
  if addressed.any(clause => clause.schedule.covers(curb.holidays, minute)) {
    :lifted_for_now
  } else {
    :off
  }
}

// The tag on the sign that's responsible never excuses the vehicle.
pub proof fn the_tag_agrees_with_the_answer(curb: Curb, vehicle: Vehicle, arrival: Minute) {
  claim if stay.first_violation(curb, vehicle, arrival) returns some(violation) {
    tag = of_sign(curb, violation.ruling.sign, vehicle, arrival)
    if violation.at == arrival {
      tag == :rules
    } else {
      tag is not :lifted | :for_others | :expired
    }
  }
}
