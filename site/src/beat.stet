// All the poles that someone keeps. This is what's saved.
import json { Json }
import ./clause { Clause }
import ./pole { Pole }

pub type Beat { pub readonly poles: Map<Int, Pole>, next_id: Int }
  claim @poles.size >= 1
  claim every id, _ in @poles { id < @next_id }

pub Beat is Json

pub type Change =
  | put_sign(id: Int?, clauses: List<Clause>)
  | move_sign(id: Int, to: Size)
  | remove_sign(id: Int)

pub fn Beat.new(take first: Pole) -> Beat {
  var poles = Map<Int, Pole>()
  poles[0] = first
  Beat { poles, next_id: 1 }
}

pub fn Beat.apply(edit self, pole_id: Int, change: Change) {
  if edit @poles.get(pole_id) is some(pole) {
    match change {
      :put_sign(id, clauses) => pole.put_sign(id, clauses)
      :move_sign(id, to) => pole.move_sign(id, to)
      :remove_sign(id) => pole.remove_sign(id)
    }
  }
}
