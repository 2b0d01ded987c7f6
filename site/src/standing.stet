// What each sign is doing at a given minute, and why it's quiet if it is.
import ./calendar { Minute }
import ./clause { Vehicle }
import ./precedence { Sign, ruling_at }

pub table Standing | label: Str {
  rules            | "Rules on arrival"
  outranked        | "Outranked on arrival"
  lifted           | "Lifted by permit"
  for_others       | "Not for this vehicle"
  off              | "Inactive on arrival"
}

pub fn of_sign(signs: [Sign], position: Size, vehicle: Vehicle, minute: Minute) -> Standing {
  sign = signs[position]
  if ruling_at(signs, vehicle, minute)?.sign == position { return :rules }
  if sign.strictest(vehicle, minute) is not none { return :outranked }

  addressed = sign.clauses.filter(clause => clause.is_for(vehicle.kind))
  if addressed.is_empty() { return :for_others }
  if addressed.all(clause => clause.is_lifted_for(vehicle)) { :lifted } else { :off }
}
