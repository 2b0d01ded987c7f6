// Tells a stay step by step, so that an officer can explain the answer to a driver.
import ./calendar { Minute }
import ./clause { Vehicle }
import ./precedence { Ruling, Sign }
import ./stay { Violation }
import ./time_words { length }
import ./timeline
import ./wording

pub data Step { key start: Minute, ruling: Ruling?, text: Text }

// The last step is the violation.
pub fn steps(signs: [Sign], vehicle: Vehicle, arrival: Minute, violation: Violation) -> List<Step> {
  var told = List<Step>(), counted = Map<Ruling, Int>()
  for period in timeline.periods(signs, vehicle, arrival, violation.at) {
    var text = "{length(period.minutes())}, with no clock running."
    if period.ruling is some(ruling) and ruling.effect is :limited(limit) {
      used = (counted.get(ruling) else 0) + period.minutes()
      counted[ruling] = used
      text = "{length(period.minutes())} counted, which leaves {length(limit - used)}."
    }

    told.push(Step { start: period.start, ruling: period.ruling, text })
  }

  told.push(Step {
    start: violation.at,
    ruling: violation.ruling,
    text: reason(signs, violation.ruling),
  })

  told
}

fn reason(signs: [Sign], ruling: Ruling) -> Text {
  clause = ruling.clause_in(signs)
  offense = match (ruling.effect, clause.rule) {
    (:limited(limit), _) => "The {wording.limit(limit)} limit is used up."
    (_, :zone(kind, _)) => "The curb is reserved for {kind.plural}."
    else => "The vehicle is banned."
  }

  if clause.except_permits.is_empty() { return "{offense} No permit lifts this." }
  "{offense} Permit {clause.except_permits.join(" or ")} would lift this."
}
