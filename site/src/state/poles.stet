// The pole that's being looked at.
import ../clause { Clause }
import ../samples

pub var pole = samples.downtown()

pub fn move_sign(id: Int, to: Size) { @pole.move_sign(id, to) }

pub fn remove_sign(id: Int) { @pole.remove_sign(id) }

pub fn put_sign(id: Int?, clauses: [Clause]) { @pole.put_sign(id, clauses) }
