// One thing that a sign says, and what it means for a vehicle.
import ./calendar { Day, Minute }
import ./dates { is_within }
import ./holiday { Holiday, is_holiday }
import ./schedule { Schedule, is_in_hours }

pub table VehicleKind | label: Str   | plural: Str   | zone_name: Str {
  car                 | "Car"        | "cars"        | "Car zone"
  motorcycle          | "Motorcycle" | "motorcycles" | "Motorcycle zone"
  truck               | "Truck"      | "trucks"      | "Loading zone"
  taxi                | "Taxi"       | "taxis"       | "Taxi stand"
  bus                 | "Bus"        | "buses"       | "Bus zone"
}

pub data Vehicle { kind: VehicleKind, permits: List<Text> = [] }

// A time limit, in minutes.
pub type Limit = Int where it >= 1

pub type Rule =
  | time_limit(Limit)
  | no_parking
  | no_stopping
  | street_cleaning
  | permit_only
  // One kind of vehicle may park, perhaps for a limited time, and the others are banned.
  | zone(reserved_for: VehicleKind, limit: Limit?)
  | free_parking

pub data Clause {
  rule: Rule,
  schedule: Schedule,
  // A clause with no kind here is for every vehicle.
  only_for: VehicleKind? = none,
  except_permits: List<Text> = [],
}

pub type Effect = banned | limited(Limit) | allowed

pub table Effect.is_stricter_than(self, other: Effect) -> Bool {
  _                 | :banned                 => false
  :banned           | _                       => true
  :limited(minutes) | :limited(other_minutes) => minutes < other_minutes
  :limited(_)       | :allowed                => true
  :allowed          | _                       => false
}

spec fn allows_stay(effect: Effect, minutes: Int) -> Bool {
  match effect {
    :banned => minutes <= 0
    :limited(limit) => minutes <= limit
    :allowed => true
  }
}

// One effect is stricter than another just when it forbids some stay that the other allows.
pub proof fn stricter_means_a_shorter_stay(first: Effect, second: Effect, minutes: Int) {
  spec too_long = if first is :limited(limit) { limit + 1 } else { 1 }
  claim if first.is_stricter_than(second) {
    allows_stay(second, too_long) and not allows_stay(first, too_long)
  } else {
    allows_stay(first, minutes) or not allows_stay(second, minutes)
  }
}

pub fn Rule.effect_on(self, kind: VehicleKind) -> Effect {
  // A vehicle is banned by all but free parking, a time limit and its own zone, and its limit is
  // the one that's posted.
  claim match result {
    :allowed => self == :free_parking or self == :zone(kind, none)
    :limited(minutes) => self == :time_limit(minutes) or self == :zone(kind, minutes)
    :banned => self is :no_parking | :no_stopping | :street_cleaning | :permit_only
      or (self is :zone(reserved_for, _) and reserved_for != kind)
  }

  match self {
    :time_limit(minutes) => :limited(minutes)
    :no_parking | :no_stopping | :street_cleaning | :permit_only => :banned
    :zone(reserved_for, _) if reserved_for != kind => :banned
    :zone(_, some(minutes)) => :limited(minutes)
    :zone(_, none) | :free_parking => :allowed
  }
}

pub fn Clause.is_for(self, kind: VehicleKind) -> Bool {
  claim result == (@only_for is none or @only_for == kind)

  (@only_for else kind) == kind
}

pub fn Clause.is_lifted_for(self, vehicle: Vehicle) -> Bool {
  claim result == any permit in vehicle.permits { @except_permits.has(permit) }

  @except_permits.any(permit => vehicle.permits.has(permit))
}

pub fn Clause.can_restrict(self, vehicle: Vehicle) -> Bool {
  @is_for(vehicle.kind)
    and not @is_lifted_for(vehicle)
    and @rule.effect_on(vehicle.kind) != :allowed
}

// Returns none if the clause has nothing to say to this vehicle at this minute.
pub fn Clause.effect(self, holidays: [Holiday], vehicle: Vehicle, minute: Minute) -> Effect? {
  // Nothing lets a vehicle off but the time, its kind, or a permit that this clause names.
  spec has_named_permit = any permit in vehicle.permits { @except_permits.has(permit) }
  spec is_addressed = @only_for is none or @only_for == vehicle.kind
  claim (result is not none)
    == (@schedule.covers(holidays, minute) and is_addressed and not has_named_permit)
  claim if result is some(effect) { effect == @rule.effect_on(vehicle.kind) }

  if not @is_for(vehicle.kind)
      or @is_lifted_for(vehicle)
      or not @schedule.covers(holidays, minute) {
    return none
  }

  @rule.effect_on(vehicle.kind)
}

// Nobody is ticketed under hours that began outside a clause's dates, or on a holiday it excepts.
pub proof fn a_day_off_is_off(
  clause: Clause,
  holidays: [Holiday],
  vehicle: Vehicle,
  minute: Minute,
  day: Day,
) {
  require is_in_hours(clause.schedule, day, minute)
  require not is_within(clause.schedule.dates, day)
    or (clause.schedule.on_holidays == :except and is_holiday(holidays, day))
  claim clause.effect(holidays, vehicle, minute) is none
}

pub proof fn holidays_switch_only_what_mentions_them(
  clause: Clause,
  holidays: [Holiday],
  others: [Holiday],
  vehicle: Vehicle,
  minute: Minute,
) {
  require clause.schedule.on_holidays == :as_usual
  claim clause.effect(holidays, vehicle, minute) == clause.effect(others, vehicle, minute)
}
