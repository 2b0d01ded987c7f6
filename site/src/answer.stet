// Puts the answer together from the first violation and the grace. Every part of the page that
// says how long a vehicle may stay reads it from here.
import ./calendar { Minute }
import ./clause { Vehicle }
import ./pole { Pole }
import ./precedence { Curb, ruling_at }
import ./stay { Grace, Violation }

pub type Outcome =
  // The violation is on arrival.
  | banned(Violation)
  | leave_before(departure: Minute, violation: Violation)
  // No sign ever makes the vehicle move.
  | no_limit
  // Some sign may, but not within the horizon.
  | a_year

pub type Answer { pub readonly arrival: Minute, pub readonly outcome: Outcome }
  claim if @outcome is :leave_before(departure, violation) { @arrival < violation.at <= departure }

pub fn Answer.violation(self) -> Violation? {
  match @outcome {
    :banned(violation) | :leave_before(_, violation) => violation
    :no_limit | :a_year => none
  }
}

// The stay runs to the departure, or if there's none, as far as the page looks.
pub fn Answer.stay_end(self) -> Minute {
  match @outcome {
    :banned(_) => @arrival
    :leave_before(departure, _) => departure
    :no_limit | :a_year => @arrival + stay.horizon
  }
}

pub fn Answer.stay_minutes(self) -> Int { @stay_end() - @arrival }

// How much of the pole's grace is given.
pub fn Answer.grace_minutes(self) -> Int {
  if @outcome is :leave_before(departure, violation) { departure - violation.at } else { 0 }
}

// The whole answer. The page takes the same two steps, but one at a time.
pub fn of_stay(curb: Curb, vehicle: Vehicle, arrival: Minute, grace: Grace) -> Answer {
  spec first = stay.first_violation(curb, vehicle, arrival)
  claim result.arrival == arrival and result.violation() == first
  claim result.stay_end() == (first?.departure(curb, vehicle, grace) else (arrival + stay.horizon))
  claim (result.outcome == :no_limit) == (first is none and stay.is_endless(curb, vehicle, arrival))

  // A vehicle is turned away just when it's banned as it arrives.
  claim (result.outcome is :banned(_)) == (ruling_at(curb, vehicle, arrival)?.effect == :banned)

  // Whatever the outcome, no part of the stay is in a ban.
  claim every minute in arrival..result.stay_end() {
    ruling_at(curb, vehicle, minute)?.effect != :banned
  }

  before_grace(curb, vehicle, arrival).with_grace(curb, vehicle, grace)
}

// This step is the slow one, since it may search a whole year. The page keeps what it returns, so
// that a change of grace needs no new search.
pub fn before_grace(curb: Curb, vehicle: Vehicle, arrival: Minute) -> Answer {
  outcome: Outcome = match stay.first_violation(curb, vehicle, arrival) {
    some(violation) if violation.at == arrival => :banned(violation)
    some(violation) => :leave_before(violation.at, violation)
    none if stay.is_endless(curb, vehicle, arrival) => :no_limit
    none => :a_year
  }

  Answer { arrival, outcome }
}

pub fn Answer.with_grace(self, curb: Curb, vehicle: Vehicle, grace: Grace) -> Answer {
  :leave_before(_, violation) = @outcome else return self
  Answer { ..self, outcome: :leave_before(violation.departure(curb, vehicle, grace), violation) }
}

// Grace never changes the first violation, or the sign responsible.
pub proof fn grace_changes_no_violation(one: Pole, other: Pole, vehicle: Vehicle, arrival: Minute) {
  require one.signs == other.signs and one.holidays == other.holidays
  claim if stay.first_violation(one.curb(), vehicle, arrival) returns found {
    if stay.first_violation(other.curb(), vehicle, arrival) returns theirs { found == theirs }
  }
}
