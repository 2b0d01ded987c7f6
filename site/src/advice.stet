// Whether another permit would put off the violation. It always lifts the clause that names it,
// but some other clause may then be broken just as soon, or sooner.
import ./calendar { Minute }
import ./clause { Vehicle }
import ./precedence { Curb, Sign }
import ./stay { Violation, is_violation }
import ./wording

// `even_so` is the first violation that the permit would leave, unless that's later than this one.
pub data Advice { permit: Text, even_so: Violation? }

// It's about the same arrival, and the vehicle's own permits with this one added.
pub spec fn Advice.is_true(
  self,
  curb: Curb,
  vehicle: Vehicle,
  arrival: Minute,
  violation_at: Minute,
) -> Bool {
  every holder: Vehicle {
    if holder.kind == vehicle.kind and holder.permits == vehicle.permits + [@permit] {
      match @even_so {
        none => every minute in arrival..=violation_at {
          not is_violation(curb, holder, arrival, minute)
        }
        some(even_so) => arrival <= even_so.at <= violation_at
          and (every minute in arrival..even_so.at {
            not is_violation(curb, holder, arrival, minute)
          })
          and even_so.is_real(curb, holder, arrival)
          and even_so.names_the_strictest(curb, holder, arrival)
      }
    }
  }
}

// Tries each permit that the broken clause names.
pub fn on(violation: Violation, curb: Curb, vehicle: Vehicle, arrival: Minute) -> List<Advice> {
  require arrival <= violation.at
  claim result.map(advice => advice.permit) == violation.ruling.clause_in(curb.signs).except_permits
  claim every advice in result { advice.is_true(curb, vehicle, arrival, violation.at) }

  within = violation.at - arrival + 1
  violation.ruling.clause_in(curb.signs).except_permits.map(permit => {
    holder = Vehicle { kind: vehicle.kind, permits: (copy vehicle.permits) + [permit] }
    Advice { permit, even_so: stay.first_violation(curb, holder, arrival, within: within) }
  })
}

pub fn text(given: [Advice], signs: [Sign]) -> Text {
  if given.is_empty() { return "No permit lifts this." }
  var sentences = List<Text>()
  helpful = given.filter(advice => advice.even_so is none).map(advice => advice.permit)
  if not helpful.is_empty() {
    sentences.push("Permit {helpful.join(" or ")} would lift this.")
  }

  for advice in given {
    source = wording.source(signs, advice.even_so?.ruling else continue)
    sentences.push("Permit {advice.permit} wouldn’t help, because of {source}.")
  }

  sentences.join(" ")
}
