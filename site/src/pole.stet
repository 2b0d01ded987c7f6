// A pole and its edits. Its signs are listed from the top, where the one that takes precedence is.
import json { Json }
import ./calendar { Minute }
import ./clause { Clause, Vehicle }
import ./holiday { Holiday }
import ./placement { is_added }
import ./precedence { Curb, Sign, ruling_at }
import ./stay { Grace }

pub type Pole {
  pub name: Text,
  pub readonly signs: List<Sign> = [],
  pub holidays: List<Holiday> = [],
  pub grace: Grace = 0,
  next_id: Int = 0,
}
  claim every sign in @signs { sign.id < @next_id }
  // allow(slow-guard): A pole has a handful of signs, and only this browser's own save is read.
  claim every later in 0..@signs.size {
    every earlier in 0..later { @signs[earlier].id != @signs[later].id }
  }

pub Pole is Json

pub fn Pole.new(name: Str, take holidays: List<Holiday> = [], grace: Grace = 0) -> Pole {
  Pole { name, holidays, grace }
}

pub fn Pole.curb(self) -> Curb { Curb { signs: @signs, holidays: @holidays } }

// What the signs say, without their ids.
pub fn Pole.clauses(self) -> List<List<Clause>> { @signs.map(sign => sign.clauses) }

// Lists each permit that a sign names, once.
pub fn Pole.permits(self) -> List<Text> {
  var names = List<Text>()
  for sign in @signs {
    for permit in sign.clauses.flat_map(clause => clause.except_permits) {
      if not names.has(permit) { names.push(permit) }
    }
  }

  names.sorted()
}

// A clause mentions holidays, and none is listed.
pub fn Pole.lacks_holidays(self) -> Bool {
  @holidays.is_empty()
    and @signs.any(sign => sign.clauses.any(clause => clause.schedule.on_holidays != :as_usual))
}

// Returns the position that the sign was given.
pub fn Pole.add_sign(edit self, take clauses: List<Clause>) -> ignorable Size {
  require not clauses.is_empty()
  claim is_added(old @signs, @signs, result, old clauses)
    and @name == old @name
    and @holidays == old @holidays

  // Whoever was banned still is.
  claim every vehicle: Vehicle {
    every minute: Minute {
      if ruling_at(old @curb(), vehicle, minute)?.effect == :banned {
        ruling_at(@curb(), vehicle, minute)?.effect == :banned
      }
    }
  }

  position = placement.position_for(clauses, @signs)
  @signs.insert(position, Sign { id: @next_id, clauses })
  @next_id += 1
  position
}

// Puts a sign at the bottom, for a pole whose order is already settled.
pub fn Pole.append_sign(edit self, take clauses: List<Clause>) {
  require not clauses.is_empty()

  @signs.push(Sign { id: @next_id, clauses })
  @next_id += 1
}

pub spec fn is_removed(before: [Sign], after: [Sign], id: Int) -> Bool {
  (before.any(sign => sign.id == id) or after == before) and every i in 0..before.size {
    if before[i].id == id { after == before.without(i) }
  }
}

pub fn Pole.remove_sign(edit self, id: Int) {
  claim is_removed(old @signs, @signs, id) and @name == old @name and @holidays == old @holidays

  position = @signs.find_where(sign => sign.id == id) else return
  _ = @signs.remove(position)
}

// The sign is where it was dropped, or last if that's past the end, and the rest keep their order.
pub spec fn is_moved(before: [Sign], after: [Sign], id: Int, to: Size) -> Bool {
  place = min(to, before.size - 1)
  (before.any(sign => sign.id == id) or after == before) and every i in 0..before.size {
    if before[i].id == id {
      after.get(place) == before[i] and after.without(place) == before.without(i)
    }
  }
}

pub fn Pole.move_sign(edit self, id: Int, to: Size) {
  claim is_moved(old @signs, @signs, id, to) and @name == old @name and @holidays == old @holidays
  claim is_permutation(@signs, old @signs)

  from = @signs.find_where(sign => sign.id == id) else return
  moved = @signs.remove(from)
  @signs.insert(min(to, @signs.size), moved)
}

pub spec fn is_put(before: [Sign], after: [Sign], id: Int?, clauses: [Clause]) -> Bool {
  if not before.any(sign => sign.id == id) {
    return any position in 0..after.size { is_added(before, after, position, clauses) }
  }

  after.size == before.size and every i in 0..before.size {
    if before[i].id == id {
      after[i].id == id and after[i].clauses == clauses
    } else {
      after[i] == before[i]
    }
  }
}

// Rewrites the sign where it hangs. If it's new, or has been removed meanwhile, it's added.
pub fn Pole.put_sign(edit self, id: Int?, take clauses: List<Clause>) {
  require not clauses.is_empty()
  claim is_put(old @signs, @signs, id, old clauses)
    and @name == old @name
    and @holidays == old @holidays

  if @signs.find_where(sign => sign.id == id) is some(position) {
    @signs[position] = Sign { id: @signs[position].id, clauses }
  } else {
    @add_sign(clauses)
  }
}

// A holiday has no id, so the first that's equal stands for it.
pub spec fn is_holiday_put(
  before: [Holiday],
  after: [Holiday],
  was: Holiday?,
  holiday: Holiday,
) -> Bool {
  position = before.find_where(other => other == was) else return after == before + [holiday]
  after.get(position) == holiday and after.without(position) == before.without(position)
}

// Rewrites the holiday where it's listed. If it's new, or has gone meanwhile, it's added.
pub fn Pole.put_holiday(edit self, was: Holiday?, holiday: Holiday) {
  claim is_holiday_put(old @holidays, @holidays, was, holiday)
  claim @signs == old @signs and @name == old @name

  if @holidays.find_where(other => other == was) is some(position) {
    @holidays[position] = holiday
  } else {
    @holidays.push(holiday)
  }
}

pub spec fn is_holiday_removed(before: [Holiday], after: [Holiday], holiday: Holiday) -> Bool {
  position = before.find(holiday) else return after == before
  after == before.without(position)
}

pub fn Pole.remove_holiday(edit self, holiday: Holiday) {
  claim is_holiday_removed(old @holidays, @holidays, holiday)
  claim @signs == old @signs and @name == old @name

  position = @holidays.find(holiday) else return
  _ = @holidays.remove(position)
}

// No sign that's added from now on gets an id that the other version has given out.
pub fn Pole.skip_ids_of(edit self, other: Pole) {
  claim @signs == old @signs
    and @name == old @name
    and @holidays == old @holidays
    and @grace == old @grace
    and @next_id >= other.next_id

  @next_id = max(@next_id, other.next_id)
}
