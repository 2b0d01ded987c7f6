// A stack of signs, with the one that takes precedence first.
import json { Json }
import ./calendar { Day, Minute }
import ./clause { Clause, Limit, Vehicle, VehicleKind }
import ./clocks { LimitClock, is_running, minutes_on }
import ./holiday { Holiday, is_holiday }
import ./precedence { Curb, Sign, is_silent, ruling_at }
import ./stay { Grace }

pub type Pole {
  pub name: Text,
  pub readonly signs: List<Sign> = [],
  pub holidays: List<Holiday> = [],
  pub grace: Grace = 0,
  next_id: Int = 0,
}
  claim every sign in @signs { sign.id < @next_id }
  // allow(slow-guard): A pole has a handful of signs, and only this browser's own save is read.
  claim every later in 0..@signs.size {
    every earlier in 0..later { @signs[earlier].id != @signs[later].id }
  }

pub Pole is Json

pub fn Pole.new(name: Str, take holidays: List<Holiday> = [], grace: Grace = 0) -> Pole {
  Pole { name, holidays, grace }
}

pub fn Pole.curb(self) -> Curb { Curb { signs: @signs, holidays: @holidays } }

fn can_ban(sign: Sign) -> Bool {
  sign.clauses.any(clause => VehicleKind.all.any(kind => clause.rule.effect_on(kind) == :banned))
}

// A zone isn't among these, since it lets its own vehicles park.
fn are_all_bans(clauses: [Clause]) -> Bool {
  claim result == every clause in clauses {
    every kind: VehicleKind { clause.rule.effect_on(kind) == :banned }
  }

  clauses.all(clause => clause.rule is :no_parking | :no_stopping | :street_cleaning | :permit_only)
}

fn are_all_limits(clauses: [Clause]) -> Bool {
  clauses.all(clause => clause.rule is :time_limit(_))
}

fn has_shorter_limit(sign: Sign, clauses: [Clause]) -> Bool {
  sign.clauses.any(
    posted => posted.rule is :time_limit(limit)
      and clauses.any(added => added.rule is :time_limit(longer) and limit < longer)
  )
}

// Whether a new sign with these clauses has to go under this one.
fn stays_above(sign: Sign, clauses: [Clause]) -> Bool {
  if are_all_bans(clauses) { return false }
  can_ban(sign) or (are_all_limits(clauses) and has_shorter_limit(sign, clauses))
}

spec fn is_added(before: [Sign], after: [Sign], position: Size, clauses: [Clause]) -> Bool {
  position < after.size
    and after[position].clauses == clauses
    and after.without(position) == before
    and (position == 0 or stays_above(after[position - 1], clauses))
    and every below in after[position + 1..] { not stays_above(below, clauses) }
}

// A new sign goes as high as it can without setting a ban aside, or if it has only time limits, a
// shorter one of those.
pub fn Pole.add_sign(edit self, take clauses: List<Clause>) -> ignorable Size {
  require not clauses.is_empty()
  claim is_added(old @signs, @signs, result, old clauses)
    and @name == old @name
    and @holidays == old @holidays

  // Whoever was banned still is.
  claim every vehicle: Vehicle {
    every minute: Minute {
      if ruling_at(old @curb(), vehicle, minute)?.effect == :banned {
        ruling_at(@curb(), vehicle, minute)?.effect == :banned
      }
    }
  }

  lowest = @signs.find_last_where(sign => stays_above(sign, clauses))
  position = if lowest is some(above) { above + 1 } else { 0 }
  @signs.insert(position, Sign { id: @next_id, clauses })
  @next_id += 1
  position
}

// Puts a sign at the bottom, for a pole whose order is already settled.
pub fn Pole.append_sign(edit self, take clauses: List<Clause>) {
  require not clauses.is_empty()

  @signs.push(Sign { id: @next_id, clauses })
  @next_id += 1
}

// Whoever is banned by a new sign of bans is banned by the pole.
pub proof fn a_new_ban_holds(
  before: Curb,
  after: Curb,
  position: Size,
  clauses: [Clause],
  vehicle: Vehicle,
  minute: Minute,
) {
  require is_added(before.signs, after.signs, position, clauses) and are_all_bans(clauses)
  require after.holidays == before.holidays
  require any clause in clauses { clause.effect(after.holidays, vehicle, minute) is not none }
  claim ruling_at(after, vehicle, minute)?.effect == :banned
}

// Nobody may stay longer because a sign of bans was added.
pub proof fn a_new_ban_never_puts_off_a_violation(
  before: Curb,
  after: Curb,
  position: Size,
  clauses: [Clause],
  vehicle: Vehicle,
  arrival: Minute,
) {
  require is_added(before.signs, after.signs, position, clauses) and are_all_bans(clauses)
  require after.holidays == before.holidays
  claim if stay.first_violation(before, vehicle, arrival) returns some(earlier) {
    if stay.first_violation(after, vehicle, arrival) returns found {
      found is some(violation) and violation.at <= earlier.at
    }
  }

  prove every end: Minute {
    every clock: LimitClock {
      if clock.sign < before.signs.size and every minute in arrival..end {
        is_silent(after.signs[0], after.holidays, vehicle, minute)
      } {
        minutes_on(after, vehicle, LimitClock { ..clock, sign: clock.sign + 1 }, arrival, end)
          == minutes_on(before, vehicle, clock, arrival, end)
      }
    }
  } by {
    a_silent_sign_changes_no_count(before, after, vehicle, clock, arrival, end)
  }
}

// Nor with grace, which the new sign can only cut short.
pub proof fn a_new_ban_never_puts_off_the_end_of_grace(
  before: Curb,
  after: Curb,
  position: Size,
  clauses: [Clause],
  vehicle: Vehicle,
  arrival: Minute,
  grace: Grace,
) {
  require is_added(before.signs, after.signs, position, clauses) and are_all_bans(clauses)
  require after.holidays == before.holidays
  claim if stay.first_violation(before, vehicle, arrival) returns some(earlier) {
    if stay.first_violation(after, vehicle, arrival) returns found {
      found is some(violation)
        and violation.departure(after, vehicle, grace) <= earlier.departure(before, vehicle, grace)
    }
  }

  a_new_ban_never_puts_off_a_violation(before, after, position, clauses, vehicle, arrival)

  // The old departure came after the whole grace, or at a ban, which still holds.
  prove if stay.first_violation(before, vehicle, arrival) returns some(earlier) {
    departure = earlier.departure(before, vehicle, grace)
    departure == earlier.at + grace or ruling_at(before, vehicle, departure)?.effect == :banned
  }

  prove every minute: Minute {
    if ruling_at(before, vehicle, minute)?.effect == :banned {
      ruling_at(after, vehicle, minute)?.effect == :banned
    }
  }
}

// While a sign on top has nothing to say, each clock below it counts as it would without that sign.
proof fn a_silent_sign_changes_no_count(
  before: Curb,
  after: Curb,
  vehicle: Vehicle,
  clock: LimitClock,
  start: Minute,
  end: Minute,
) {
  require after.signs.size == before.signs.size + 1
    and after.signs[1..] == before.signs
    and after.holidays == before.holidays
    and clock.sign < before.signs.size
  require every minute in start..end { is_silent(after.signs[0], after.holidays, vehicle, minute) }
  decreases max(end - start, 0)
  claim minutes_on(after, vehicle, LimitClock { ..clock, sign: clock.sign + 1 }, start, end)
    == minutes_on(before, vehicle, clock, start, end)

  if start < end {
    a_silent_sign_changes_no_count(before, after, vehicle, clock, start, end - 1)
  }
}

// A limit that ruled still does, if a new sign of limits has a longer one.
pub proof fn a_new_limit_cancels_no_shorter_one(
  before: Curb,
  after: Curb,
  position: Size,
  clauses: [Clause],
  vehicle: Vehicle,
  minute: Minute,
  limit: Limit,
) {
  require is_added(before.signs, after.signs, position, clauses) and are_all_limits(clauses)
  require after.holidays == before.holidays
  require any clause in clauses { clause.rule is :time_limit(longer) and longer > limit }
  require ruling_at(before, vehicle, minute)?.effect == :limited(limit)
  claim ruling_at(after, vehicle, minute) == ruling_at(before, vehicle, minute)
}

// A clause mentions holidays, and none is listed.
pub fn Pole.lacks_holidays(self) -> Bool {
  @holidays.is_empty()
    and @signs.any(sign => sign.clauses.any(clause => clause.schedule.on_holidays != :as_usual))
}

// Lists each permit that a sign names, once.
pub fn Pole.permits(self) -> List<Text> {
  var names = List<Text>()
  for sign in @signs {
    for permit in sign.clauses.flat_map(clause => clause.except_permits) {
      if not names.has(permit) { names.push(permit) }
    }
  }

  names.sorted()
}

pub spec fn is_removed(before: [Sign], after: [Sign], id: Int) -> Bool {
  (before.any(sign => sign.id == id) or after == before) and every i in 0..before.size {
    if before[i].id == id { after == before.without(i) }
  }
}

pub fn Pole.remove_sign(edit self, id: Int) {
  claim is_removed(old @signs, @signs, id) and @name == old @name and @holidays == old @holidays

  position = @signs.find_where(sign => sign.id == id) else return
  _ = @signs.remove(position)
}

// The sign is where it was dropped, or last if that's past the end, and the rest keep their order.
pub spec fn is_moved(before: [Sign], after: [Sign], id: Int, to: Size) -> Bool {
  place = min(to, before.size - 1)
  (before.any(sign => sign.id == id) or after == before) and every i in 0..before.size {
    if before[i].id == id {
      after.get(place) == before[i] and after.without(place) == before.without(i)
    }
  }
}

pub fn Pole.move_sign(edit self, id: Int, to: Size) {
  claim is_moved(old @signs, @signs, id, to) and @name == old @name and @holidays == old @holidays
  claim is_permutation(@signs, old @signs)

  from = @signs.find_where(sign => sign.id == id) else return
  moved = @signs.remove(from)
  @signs.insert(min(to, @signs.size), moved)
}

pub spec fn is_put(before: [Sign], after: [Sign], id: Int?, clauses: [Clause]) -> Bool {
  if not before.any(sign => sign.id == id) {
    return any position in 0..after.size { is_added(before, after, position, clauses) }
  }

  after.size == before.size and every i in 0..before.size {
    if before[i].id == id {
      after[i].id == id and after[i].clauses == clauses
    } else {
      after[i] == before[i]
    }
  }
}

// Rewrites the sign where it hangs. If it's new, or has been removed meanwhile, it's added.
pub fn Pole.put_sign(edit self, id: Int?, take clauses: List<Clause>) {
  require not clauses.is_empty()
  claim is_put(old @signs, @signs, id, old clauses)
    and @name == old @name
    and @holidays == old @holidays

  if @signs.find_where(sign => sign.id == id) is some(position) {
    @signs[position] = Sign { id: @signs[position].id, clauses }
  } else {
    @add_sign(clauses)
  }
}

// A holiday has no id, so the first that's equal stands for it.
pub spec fn is_holiday_put(
  before: [Holiday],
  after: [Holiday],
  was: Holiday?,
  holiday: Holiday,
) -> Bool {
  position = before.find_where(other => other == was) else return after == before + [holiday]
  after.get(position) == holiday and after.without(position) == before.without(position)
}

// Rewrites the holiday where it's listed. If it's new, or has gone meanwhile, it's added.
pub fn Pole.put_holiday(edit self, was: Holiday?, holiday: Holiday) {
  claim is_holiday_put(old @holidays, @holidays, was, holiday)
  claim @signs == old @signs and @name == old @name

  if @holidays.find_where(other => other == was) is some(position) {
    @holidays[position] = holiday
  } else {
    @holidays.push(holiday)
  }
}

pub spec fn is_holiday_removed(before: [Holiday], after: [Holiday], holiday: Holiday) -> Bool {
  position = before.find(holiday) else return after == before
  after == before.without(position)
}

pub fn Pole.remove_holiday(edit self, holiday: Holiday) {
  claim is_holiday_removed(old @holidays, @holidays, holiday)
  claim @signs == old @signs and @name == old @name

  position = @holidays.find(holiday) else return
  _ = @holidays.remove(position)
}

// No sign that's added from now on gets an id that the other version has given out.
pub fn Pole.skip_ids_of(edit self, other: Pole) {
  claim @signs == old @signs
    and @name == old @name
    and @holidays == old @holidays
    and @grace == old @grace
    and @next_id >= other.next_id

  @next_id = max(@next_id, other.next_id)
}

// What the signs say, without their ids.
pub fn Pole.clauses(self) -> List<List<Clause>> { @signs.map(sign => sign.clauses) }

// They have the same signs in the same order, the same holidays in any order, and the same grace.
pub fn Pole.says_the_same_as(self, other: Pole) -> Bool {
  @clauses() == other.clauses()
    and @grace == other.grace
    and @holidays.all(holiday => other.holidays.has(holiday))
    and other.holidays.all(holiday => @holidays.has(holiday))
}

// Whoever opens a link gets the sender's answers, from a new pole or from a copy that they had.
pub proof fn a_copy_gives_the_same_answers(
  kept: Pole,
  sent: Pole,
  vehicle: Vehicle,
  arrival: Minute,
) {
  require kept.says_the_same_as(sent)
  claim every minute: Minute {
    ruling_at(kept.curb(), vehicle, minute) == ruling_at(sent.curb(), vehicle, minute)
  }

  claim if stay.first_violation(kept.curb(), vehicle, arrival) returns found {
    if stay.first_violation(sent.curb(), vehicle, arrival) returns theirs { found == theirs }
  }

  prove are_alike(kept.curb(), sent.curb())
  prove every minute: Minute { rule_alike(kept.curb(), sent.curb(), vehicle, minute) } by {
    alike_curbs_rule_alike(kept.curb(), sent.curb(), vehicle, minute)
  }

  prove every end: Minute {
    every clock: LimitClock {
      minutes_on(kept.curb(), vehicle, clock, arrival, end)
        == minutes_on(sent.curb(), vehicle, clock, arrival, end)
    }
  } by {
    alike_curbs_count_alike(kept.curb(), sent.curb(), vehicle, clock, arrival, end)
  }

  prove every minute: Minute {
    stay.is_violation(kept.curb(), vehicle, arrival, minute)
      == stay.is_violation(sent.curb(), vehicle, arrival, minute)
  }

  prove every violation: stay.Violation {
    violation.is_real(kept.curb(), vehicle, arrival)
      == violation.is_real(sent.curb(), vehicle, arrival)
  }

  prove if stay.first_violation(kept.curb(), vehicle, arrival) returns found {
    if stay.first_violation(sent.curb(), vehicle, arrival) returns theirs {
      found?.at == theirs?.at
    }
  }

  prove if stay.first_violation(kept.curb(), vehicle, arrival) returns some(found) {
    if stay.first_violation(sent.curb(), vehicle, arrival) returns some(theirs) {
      (stay.Violation { at: found.at, ruling: theirs.ruling }).is_real(
        kept.curb(),
        vehicle,
        arrival,
      )
        and (stay.Violation { at: theirs.at, ruling: found.ruling }).is_real(
          sent.curb(),
          vehicle,
          arrival,
        )
    }
  }
}

// They're told to leave at the same time too, whatever grace their other poles have.
pub proof fn a_copy_gives_the_same_departure(
  kept: Pole,
  sent: Pole,
  vehicle: Vehicle,
  arrival: Minute,
) {
  require kept.says_the_same_as(sent)
  claim if stay.first_violation(kept.curb(), vehicle, arrival) returns found {
    if stay.first_violation(sent.curb(), vehicle, arrival) returns theirs {
      found?.departure(kept.curb(), vehicle, kept.grace)
        == theirs?.departure(sent.curb(), vehicle, sent.grace)
    }
  }

  a_copy_gives_the_same_answers(kept, sent, vehicle, arrival)
}

// Grace never changes the first violation, or the sign responsible.
pub proof fn grace_changes_no_violation(one: Pole, other: Pole, vehicle: Vehicle, arrival: Minute) {
  require one.signs == other.signs and one.holidays == other.holidays
  claim if stay.first_violation(one.curb(), vehicle, arrival) returns found {
    if stay.first_violation(other.curb(), vehicle, arrival) returns theirs { found == theirs }
  }
}

spec fn are_alike(one: Curb, other: Curb) -> Bool {
  one.signs.size == other.signs.size
    and (every i in 0..one.signs.size { one.signs[i].clauses == other.signs[i].clauses })
    and every day: Day {
      is_holiday(one.holidays, day) == is_holiday(other.holidays, day)
    }
}

spec fn rule_alike(one: Curb, other: Curb, vehicle: Vehicle, minute: Minute) -> Bool {
  ruling_at(one, vehicle, minute) == ruling_at(other, vehicle, minute)
    and (every clock: LimitClock {
      is_running(one, vehicle, clock, minute) == is_running(other, vehicle, clock, minute)
    })
    and every i in 0..one.signs.size {
      every j in 0..one.signs[i].clauses.size {
        one.signs[i].clauses[j].effect(one.holidays, vehicle, minute)
          == other.signs[i].clauses[j].effect(other.holidays, vehicle, minute)
      }
    }
}

proof fn alike_curbs_rule_alike(one: Curb, other: Curb, vehicle: Vehicle, minute: Minute) {
  require are_alike(one, other)
  claim rule_alike(one, other, vehicle, minute)

  prove every clause: Clause {
    clause.effect(one.holidays, vehicle, minute) == clause.effect(other.holidays, vehicle, minute)
  }
}

proof fn alike_curbs_count_alike(
  one: Curb,
  other: Curb,
  vehicle: Vehicle,
  clock: LimitClock,
  start: Minute,
  end: Minute,
) {
  require are_alike(one, other)
  decreases max(end - start, 0)
  claim minutes_on(one, vehicle, clock, start, end) == minutes_on(other, vehicle, clock, start, end)

  if start < end {
    alike_curbs_rule_alike(one, other, vehicle, end - 1)
    alike_curbs_count_alike(one, other, vehicle, clock, start, end - 1)
  }
}
