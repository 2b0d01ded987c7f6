// Finds the bans that precedence sets aside. That's right for a loading zone above "No parking",
// and costs someone a tow if a time limit was dragged above street cleaning by mistake.
import ./calendar { Minute }
import ./clause { Vehicle }
import ./precedence { Ruling, Sign, ruling_at }
import ./stay
import ./timeline

pub data Override { winner: Ruling, ban: Ruling }

// Gives each one the first minute at which it happens, within the horizon.
pub fn find(signs: [Sign], vehicle: Vehicle, start: Minute) -> Map<Override, Minute> {
  end = start + stay.horizon
  var found = Map<Override, Minute>(), now = start
  while now < end {
    for override in at_minute(signs, vehicle, now) {
      if not found.has(override) { found[override] = now }
    }

    now = timeline.next_change(signs, now, end)
  }

  found
}

fn at_minute(signs: [Sign], vehicle: Vehicle, minute: Minute) -> List<Override> {
  winner = ruling_at(signs, vehicle, minute) else return []
  if winner.effect == :banned { return [] }
  var found = List<Override>()
  for sign in winner.sign + 1..signs.size {
    if signs[sign].strictest(vehicle, minute) is some((clause, :banned)) {
      found.push(Override { winner, ban: Ruling { sign, clause, effect: :banned } })
    }
  }

  found
}
