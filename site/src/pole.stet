// A stack of signs, with the one that takes precedence first.
import json { Json }
import ./clause { Clause, VehicleKind }
import ./precedence { Sign }

pub type Pole { pub name: Text, pub readonly signs: List<Sign> = [], next_id: Int = 0 }
  claim every sign in @signs { sign.id < @next_id }
  // allow(slow-guard): A pole has a handful of signs, and only this browser's own save is read.
  claim every later in 0..@signs.size {
    every earlier in 0..later { @signs[earlier].id != @signs[later].id }
  }

pub Pole is Json

pub fn Pole.new(name: Str) -> Pole { Pole { name } }

fn can_ban(sign: Sign) -> Bool {
  sign.clauses.any(clause => VehicleKind.all.any(kind => clause.rule.effect_on(kind) == :banned))
}

// A new sign goes just under the lowest ban, so it only overrides one if someone moves it up.
pub fn Pole.add_sign(edit self, take clauses: List<Clause>) -> ignorable Size {
  require not clauses.is_empty()
  claim result < @signs.size and @signs[result].clauses == old clauses
  claim @signs[..result] + @signs[result + 1..] == old @signs
  claim every below in @signs[result + 1..] { not can_ban(below) }

  position = if @signs.find_last_where(can_ban) is some(lowest) { lowest + 1 } else { 0 }
  @signs.insert(position, Sign { id: @next_id, clauses })
  @next_id += 1
  position
}

// Lists each permit that a sign names, once.
pub fn Pole.permits(self) -> List<Text> {
  var names = List<Text>()
  for sign in @signs {
    for permit in sign.clauses.flat_map(clause => clause.except_permits) {
      if not names.has(permit) { names.push(permit) }
    }
  }

  names.sorted()
}

pub fn Pole.remove_sign(edit self, id: Int) {
  position = @signs.find_where(sign => sign.id == id) else return
  _ = @signs.remove(position)
}

pub fn Pole.move_sign(edit self, id: Int, to: Size) {
  claim is_permutation(@signs, old @signs)

  from = @signs.find_where(sign => sign.id == id) else return
  moved = @signs.remove(from)
  @signs.insert(min(to, @signs.size), moved)
}

// Rewrites the sign where it hangs. If it's new, or has been removed meanwhile, it's added.
pub fn Pole.put_sign(edit self, id: Int?, take clauses: List<Clause>) {
  require not clauses.is_empty()

  if @signs.find_where(sign => sign.id == id) is some(position) {
    @signs[position] = Sign { id: @signs[position].id, clauses }
  } else {
    @add_sign(clauses)
  }
}

// What the signs say, without their ids.
pub fn Pole.clauses(self) -> List<List<Clause>> { @signs.map(sign => sign.clauses) }
