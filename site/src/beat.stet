// All the poles that someone keeps. This is what's saved.
import json { Json }
import ./clause { Clause }
import ./copies
import ./holiday { Holiday }
import ./pole { Pole, is_holiday_put, is_holiday_removed, is_moved, is_put, is_removed }
import ./spelling
import ./stay { Grace }

pub type Beat { pub readonly poles: Map<Int, Pole>, next_id: Int }
  claim @poles.size >= 1
  claim every id, _ in @poles { id < @next_id }

pub Beat is Json

// An edit to one pole.
pub type Change =
  | put_sign(id: Int?, clauses: List<Clause>)
  | move_sign(id: Int, to: Size)
  | remove_sign(id: Int)
  | put_holiday(was: Holiday?, holiday: Holiday)
  | remove_holiday(Holiday)
  | set_grace(Grace)
  | rename(Text)

pub fn Beat.new(take first: Pole) -> Beat {
  var poles = Map<Int, Pole>()
  poles[0] = first
  Beat { poles, next_id: 1 }
}

// Returns none if the save is damaged.
pub fn from_save(text: Str) -> Beat? {
  saved = try json.try_decode<Beat>(text)
  var beat = saved
  for id, pole in saved.poles {
    for sign in pole.signs {
      beat.apply(id, :put_sign(sign.id, spelling.respelled(sign.clauses)))
    }
  }

  beat
}

spec fn is_changed(before: Pole, after: Pole, change: Change) -> Bool {
  are_holidays_right = match change {
    :put_holiday(was, holiday) => is_holiday_put(before.holidays, after.holidays, was, holiday)
    :remove_holiday(holiday) => is_holiday_removed(before.holidays, after.holidays, holiday)
    else => after.holidays == before.holidays
  }

  after.name == (if change is :rename(name) { name } else { before.name })
    and after.grace == (if change is :set_grace(grace) { grace } else { before.grace })
    and are_holidays_right
    and match change {
      :put_sign(id, clauses) => is_put(before.signs, after.signs, id, clauses)
      :move_sign(id, to) => is_moved(before.signs, after.signs, id, to)
      :remove_sign(id) => is_removed(before.signs, after.signs, id)
      :put_holiday(_, _) | :remove_holiday(_) | :set_grace(_) | :rename(_) =>
        after.signs == before.signs
    }
}

pub fn Change.apply_to(self, edit pole: Pole) {
  claim is_changed(old pole, pole, self)

  match self {
    :put_sign(id, clauses) => pole.put_sign(id, clauses)
    :move_sign(id, to) => pole.move_sign(id, to)
    :remove_sign(id) => pole.remove_sign(id)
    :put_holiday(was, holiday) => pole.put_holiday(was, holiday)
    :remove_holiday(holiday) => pole.remove_holiday(holiday)
    :set_grace(grace) => pole.grace = grace
    :rename(name) => pole.name = name
  }
}

pub fn Beat.apply(edit self, pole_id: Int, change: Change) {
  claim every id, kept in old @poles { id == pole_id or @poles.get(id) == kept }
  claim every id, _ in @poles { (old @poles).has(id) }
  claim if (old @poles).get(pole_id) is some(before) {
    @poles.get(pole_id) is some(after) and is_changed(before, after, change)
  }

  if @poles.has(pole_id) { change.apply_to(edit @poles[pole_id]) }
}

// The last pole stays.
pub fn Beat.delete(edit self, pole_id: Int) {
  claim every id, kept in old @poles { id == pole_id or @poles.get(id) == kept }
  claim every id, _ in @poles { (old @poles).has(id) }
  claim if old @poles.size > 1 { not @poles.has(pole_id) } else { @poles == old @poles }

  if @poles.size > 1 { @poles.swap_remove(pole_id) }
}

pub fn Beat.add(edit self, take pole: Pole) -> ignorable Int {
  claim every id, kept in old @poles { id != result and @poles.get(id) == kept }
  claim @poles.get(result)?.signs == old pole.signs
  claim @poles.get(result)?.holidays == old pole.holidays
  claim @poles.get(result)?.grace == old pole.grace

  pole.name = @free_name(pole.name)
  @poles[@next_id] = pole
  @next_id += 1
  @next_id - 1
}

// Gives every other pole this one's holidays, in place of its own.
pub fn Beat.share_holidays(edit self, pole_id: Int) {
  claim every id, _ in @poles { (old @poles).has(id) }
  claim every id, before in old @poles {
    @poles.get(id) is some(after)
      and after.name == before.name
      and after.signs == before.signs
      and after.grace == before.grace
      and after.holidays == ((old @poles).get(pole_id) else before).holidays
  }

  holidays = copy (@poles.get(pole_id) else return).holidays
  for id in @poles.keys() { @poles[id].holidays = holidays }
}

// No pole or sign that's added from now on gets an id that the other version has given out.
pub fn Beat.skip_ids_of(edit self, other: Beat) {
  claim @next_id >= other.next_id and @next_id >= old @next_id

  @next_id = max(@next_id, other.next_id)
  for id, pole in other.poles {
    if @poles.has(id) { @poles[id].skip_ids_of(pole) }
  }
}

// Returns a pole that's new or different since the other version.
pub fn Beat.changed_since(self, other: Beat) -> Int? {
  for id, pole in @poles {
    if other.poles.get(id) != pole { return id }
  }

  none
}

// Numbers a name that's taken, so that an updated pole can be told from the old one.
fn Beat.free_name(self, name: Str) -> Text {
  var candidate: Text = name, number = 1
  while @poles.any((_, pole) => pole.name == candidate) {
    number += 1
    candidate = "{name} ({number})"
  }

  candidate
}

// Finds a pole with the same signs, holidays and grace, under the same name or a numbered one.
pub fn Beat.find_copy(self, wanted: Pole) -> Int? {
  claim if result is some(id) {
    @poles.get(id) is some(pole)
      and pole.clauses() == wanted.clauses()
      and pole.grace == wanted.grace
      and every holiday: Holiday { pole.holidays.has(holiday) == wanted.holidays.has(holiday) }
  }

  for id, pole in @poles {
    is_namesake = pole.name == wanted.name or is_numbered(pole.name, wanted.name)
    if is_namesake and copies.is_copy(pole, wanted) { return id }
  }

  none
}

fn is_numbered(name: Str, base: Str) -> Bool {
  name.strip_prefix("{base} (")?.strip_suffix(")")?.parse_digits(10) is not none
}
