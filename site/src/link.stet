// With no server, a supervisor hands a pole to an officer inside a link.
import codec
import json { Json }
import ./clause { Clause }
import ./clause_draft
import ./holiday { Holiday }
import ./holiday_draft
import ./pole { Pole }
import ./spelling
import ./stay { Grace }

data Contents is Json {
  name: Text,
  signs: List<List<Clause>>,
  holidays: List<Holiday> = [],
  grace: Grace = 0,
}

pub fn encode(pole: Pole) -> Text {
  codec.base64_url(json.encode(Contents {
    name: pole.name,
    signs: pole.clauses(),
    holidays: pole.holidays,
    grace: pole.grace,
  }))
}

// Returns none if the link is damaged, or has anything that couldn't have been entered.
pub fn decode(text: Str) -> Pole? {
  contents = try json.try_decode<Contents>(try (try codec.from_base64(text)).utf8())
  pole_of(Contents {
    ..contents,
    signs: contents.signs.map(clauses => spelling.respelled(clauses)),
  })
}

fn pole_of(contents: Contents) -> Pole? {
  // The signs keep the supervisor's order, and the holidays and the grace are the supervisor's.
  claim if result is some(pole) {
    pole.name == contents.name
      and pole.clauses() == contents.signs
      and pole.holidays == contents.holidays
      and pole.grace == contents.grace
  }

  claim (result is not none)
    == (contents.holidays.all(can_be_entered)
      and every clauses in contents.signs { not clauses.is_empty() and clauses.all(can_be_built) })

  if not contents.holidays.all(can_be_entered) { return none }
  var pole = Pole(contents.name, holidays: contents.holidays, grace: contents.grace)
  for clauses in contents.signs {
    if clauses.is_empty() or not clauses.all(can_be_built) { return none }
    pole.append_sign(clauses)
  }

  pole
}

fn can_be_built(clause: Clause) -> Bool { clause_draft.of_clause(clause).finished() == clause }

fn can_be_entered(holiday: Holiday) -> Bool {
  holiday_draft.of_holiday(holiday).finished() == holiday
}
