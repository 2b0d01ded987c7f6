// Finds the bans that precedence sets aside. That's right for a loading zone above "No parking",
// and costs someone a tow if a time limit was dragged above street cleaning by mistake.
import ./calendar { Minute }
import ./clause { Vehicle }
import ./precedence { Ruling, Sign, ruling_at }
import ./stay
import ./timeline

pub data Override { winner: Ruling, ban: Ruling }

// The ban applies to the vehicle, but the clause that rules lets it park.
spec fn Override.happens(self, signs: [Sign], vehicle: Vehicle, minute: Minute) -> Bool {
  @ban.sign < signs.size
    and @ban.clause < signs[@ban.sign].clauses.size
    and @ban.effect == :banned
    and @ban.clause_in(signs).effect(vehicle, minute) == :banned
    and ruling_at(signs, vehicle, minute) == @winner
    and @winner.effect != :banned
}

// Gives each one the first minute at which it happens, within the horizon.
pub fn find(signs: [Sign], vehicle: Vehicle, start: Minute) -> Map<Override, Minute> {
  claim every override, minute in result {
    start <= minute < start + stay.horizon and override.happens(signs, vehicle, minute)
  }

  claim has_all(result, signs, vehicle, start, start + stay.horizon)

  end = start + stay.horizon
  var found = Map<Override, Minute>(), now = start
  while now < end {
    invariant start <= now <= end and has_all(found, signs, vehicle, start, now)

    current = at_minute(signs, vehicle, now)
    for i, override in current {
      invariant has_all(found, signs, vehicle, start, now)
      invariant every _, first in found { first <= now }
      invariant every done in current[..i] { found.has(done) }

      if not found.has(override) { found[override] = now }
    }

    next = timeline.next_change(signs, now, end)
    prove every minute in now..next {
      every override: Override {
        if override.happens(signs, vehicle, minute) { override.happens(signs, vehicle, now) }
      }
    }

    now = next
  }

  found
}

spec fn has_all(
  found: Map<Override, Minute>,
  signs: [Sign],
  vehicle: Vehicle,
  start: Minute,
  end: Minute,
) -> Bool {
  every minute in start..end {
    every override: Override {
      if override.happens(signs, vehicle, minute) {
        found.get(override) is some(first) and first <= minute
      }
    }
  }
}

fn at_minute(signs: [Sign], vehicle: Vehicle, minute: Minute) -> List<Override> {
  claim every override: Override {
    result.has(override) == override.happens(signs, vehicle, minute)
  }

  winner = ruling_at(signs, vehicle, minute) else return []
  if winner.effect == :banned { return [] }
  var found = List<Override>()
  for sign in winner.sign + 1..signs.size {
    invariant every override: Override {
      found.has(override) == (override.ban.sign < sign and override.happens(signs, vehicle, minute))
    }

    for position, clause in signs[sign].clauses {
      invariant every override: Override {
        found.has(override)
          == ((override.ban.sign < sign
              or (override.ban.sign == sign and override.ban.clause < position))
            and override.happens(signs, vehicle, minute))
      }

      if clause.effect(vehicle, minute) == :banned {
        found.push(Override { winner, ban: Ruling { sign, clause: position, effect: :banned } })
      }
    }
  }

  found
}
