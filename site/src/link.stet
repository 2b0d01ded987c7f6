// With no server, a supervisor hands a pole to an officer inside a link.
import codec
import json { Json }
import ./clause { Clause }
import ./draft
import ./pole { Pole }

data Contents is Json { name: Text, signs: List<List<Clause>> }

pub fn encode(pole: Pole) -> Text {
  codec.base64_url(json.encode(Contents { name: pole.name, signs: pole.clauses() }))
}

// Returns none if the link is damaged, or has a sign that the menus couldn't have built.
pub fn decode(text: Str) -> Pole? {
  contents = try json.try_decode<Contents>(try (try codec.from_base64(text)).utf8())
  pole_of(Contents {
    name: contents.name,
    signs: contents.signs.map(clauses => draft.respelled(clauses)),
  })
}

fn pole_of(contents: Contents) -> Pole? {
  // The signs keep the supervisor's order.
  claim if result is some(pole) {
    pole.name == contents.name and pole.clauses() == contents.signs
  }

  claim (result is not none)
    == every clauses in contents.signs { not clauses.is_empty() and clauses.all(can_be_built) }

  var pole = Pole(contents.name)
  for clauses in contents.signs {
    if clauses.is_empty() or not clauses.all(can_be_built) { return none }
    pole.append_sign(clauses)
  }

  pole
}

fn can_be_built(clause: Clause) -> Bool { draft.of_clause(clause).finished() == clause }
