// Which clause rules a vehicle at a given minute. The highest sign that has anything to say to the
// vehicle decides, and it speaks by its strictest clause.
import ./calendar { Minute }
import ./clause { Clause, Effect, Vehicle }
import ./holiday { Holiday }

pub data Sign { key id: Int, clauses: List<Clause> } where not clauses.is_empty()

// All that the rules need to know about a pole.
pub data Curb { signs: List<Sign>, holidays: List<Holiday> }

// `sign` and `clause` are positions, counted from the top. So a view that takes a Ruling has to
// take its signs too, since the pole's may have changed before the view is drawn again.
pub data Ruling { sign: Size, clause: Size, effect: Effect }

pub spec fn is_silent(sign: Sign, holidays: [Holiday], vehicle: Vehicle, minute: Minute) -> Bool {
  every clause in sign.clauses { clause.effect(holidays, vehicle, minute) is none }
}

// The clause at this position has this effect, and no other is stricter. A tie goes to the first.
pub spec fn is_strictest(
  sign: Sign,
  holidays: [Holiday],
  vehicle: Vehicle,
  minute: Minute,
  position: Size,
  effect: Effect,
) -> Bool {
  position < sign.clauses.size
    and sign.clauses[position].effect(holidays, vehicle, minute) == effect
    and every i in 0..sign.clauses.size {
      if sign.clauses[i].effect(holidays, vehicle, minute) is some(other) {
        if i < position {
          effect.is_stricter_than(other)
        } else {
          not other.is_stricter_than(effect)
        }
      }
    }
}

pub fn Sign.strictest(
  self,
  holidays: [Holiday],
  vehicle: Vehicle,
  minute: Minute,
) -> (Size, Effect)? {
  claim match result {
    some((position, effect)) => is_strictest(self, holidays, vehicle, minute, position, effect)
    none => is_silent(self, holidays, vehicle, minute)
  }

  var found: (Size, Effect)? = none
  for position, clause in @clauses {
    effect = clause.effect(holidays, vehicle, minute) else continue
    if found is some((_, so_far)) and not effect.is_stricter_than(so_far) { continue }
    found = (position, effect)
  }

  found
}

// Returns none if no sign applies, and the curb is free.
pub fn ruling_at(curb: Curb, vehicle: Vehicle, minute: Minute) -> Ruling? {
  claim every i in 0..(result?.sign else curb.signs.size) {
    is_silent(curb.signs[i], curb.holidays, vehicle, minute)
  }

  claim if result is some(ruling) {
    ruling.sign < curb.signs.size
      and is_strictest(
        curb.signs[ruling.sign],
        curb.holidays,
        vehicle,
        minute,
        ruling.clause,
        ruling.effect,
      )
  }

  for position, sign in curb.signs {
    if sign.strictest(curb.holidays, vehicle, minute) is some((clause, effect)) {
      return Ruling { sign: position, clause, effect }
    }
  }

  none
}

pub fn Ruling.clause_in(self, signs: [Sign]) -> read Clause { signs[@sign].clauses[@clause] }

// A clause that rules a vehicle still rules it when it gains a permit that the clause doesn't name.
pub proof fn a_permit_lifts_only_what_names_it(
  curb: Curb,
  plain: Vehicle,
  holder: Vehicle,
  permit: Text,
  minute: Minute,
) {
  require holder.kind == plain.kind and holder.permits == plain.permits + [permit]
  claim if ruling_at(curb, plain, minute) is some(ruling) {
    ruling.clause_in(curb.signs).except_permits.has(permit)
      or ruling_at(curb, holder, minute) == ruling
  }
}

// Nothing on the same sign or a lower one can let a vehicle park through a ban.
pub proof fn only_a_higher_sign_sets_a_ban_aside(
  curb: Curb,
  vehicle: Vehicle,
  minute: Minute,
  sign: Size,
  clause: Size,
) {
  require sign < curb.signs.size and clause < curb.signs[sign].clauses.size
  require curb.signs[sign].clauses[clause].effect(curb.holidays, vehicle, minute) == :banned
  claim ruling_at(curb, vehicle, minute) is some(ruling)
    and (ruling.effect == :banned or ruling.sign < sign)
}
