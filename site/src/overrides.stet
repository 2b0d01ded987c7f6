// Finds the bans that precedence sets aside. That's right for a loading zone above "No parking",
// and costs someone a tow if a time limit was dragged above street cleaning by mistake. It also
// finds the limits that a longer one outranks, which then do nothing.
import ./answer
import ./calendar { Minute }
import ./clause { Effect, Vehicle, VehicleKind }
import ./precedence { Curb, Ruling, ruling_at }
import ./stay { Grace }
import ./timeline

pub data Override { winner: Ruling, loser: Ruling }

pub fn Override.sets_a_ban_aside(self) -> Bool { @loser.effect == :banned }

// Free parking above a limit is an ordinary way to give some hours off.
table needs_warning(winner: Effect, loser: Effect) -> Bool {
  :banned         | _                => false
  _               | :banned          => true
  :limited(given) | :limited(posted) => given > posted
  _               | _                => false
}

// The clause says this to the vehicle at this minute, whatever the other signs say.
spec fn is_posted(curb: Curb, vehicle: Vehicle, posted: Ruling, minute: Minute) -> Bool {
  Ruling { sign, clause, effect } = posted
  sign < curb.signs.size
    and clause < curb.signs[sign].clauses.size
    and curb.signs[sign].clauses[clause].effect(curb.holidays, vehicle, minute) == effect
}

spec fn Override.happens(self, curb: Curb, vehicle: Vehicle, minute: Minute) -> Bool {
  is_posted(curb, vehicle, @loser, minute)
    and ruling_at(curb, vehicle, minute) == @winner
    and match @loser.effect {
      :banned => @winner.effect != :banned
      :limited(posted) => @winner.effect is :limited(given) and given > posted
      :allowed => false
    }
}

// Adds the stay's bans to what was found from the week that's drawn. That week can be turned away
// from the stay, and two monthly clauses may not meet again for over a year.
pub fn with_stay(
  known: Map<Override, Minute>,
  curb: Curb,
  vehicle: Vehicle,
  arrival: Minute,
  grace: Grace,
) -> Map<Override, Minute> {
  // Nobody is told to stay through a posted ban, without a warning that names it.
  claim every minute in arrival..answer.of_stay(curb, vehicle, arrival, grace).stay_end() {
    every ban: Ruling {
      if ban.effect == :banned and is_posted(curb, vehicle, ban, minute) {
        ruling_at(curb, vehicle, minute) is some(winner)
          and result.has(Override { winner, loser: ban })
      }
    }
  }

  claim every override, minute in known { result.get(override) == minute }
  claim every override, minute in result {
    known.has(override)
      or (override.loser.effect == :banned and override.happens(curb, vehicle, minute))
  }

  end = answer.of_stay(curb, vehicle, arrival, grace).stay_end()
  var found = known
  for override, minute in find(curb, vehicle, arrival, end) {
    if override.sets_a_ban_aside() and not found.has(override) { found[override] = minute }
  }

  found
}

// Lists each other kind of vehicle for which a ban is set aside, if it has this one's permits.
pub fn other_kinds(curb: Curb, vehicle: Vehicle, start: Minute, end: Minute) -> List<VehicleKind> {
  require start <= end
  claim every kind: VehicleKind {
    result.has(kind)
      == (kind != vehicle.kind and any minute in start..end {
        any override: Override {
          override.loser.effect == :banned
            and override.happens(curb, Vehicle { ..vehicle, kind }, minute)
        }
      })
  }

  VehicleKind.all.filter(kind => {
    other = Vehicle { kind, permits: copy vehicle.permits }
    kind != vehicle.kind
      and find(curb, other, start, end).any((override, _) => override.sets_a_ban_aside())
  })
}

// Gives each one the first minute at which it happens.
pub fn find(curb: Curb, vehicle: Vehicle, start: Minute, end: Minute) -> Map<Override, Minute> {
  require start <= end
  claim every override, minute in result {
    start <= minute < end and override.happens(curb, vehicle, minute)
  }

  claim has_all(result, curb, vehicle, start, end)

  // A supervisor who's warned of nothing can trust that no limit gives way to a longer one.
  claim if result.is_empty() {
    every minute in start..end {
      every posted: Ruling {
        if is_posted(curb, vehicle, posted, minute)
            and posted.effect is :limited(limit)
            and ruling_at(curb, vehicle, minute)?.effect is some(:limited(given)) {
          given <= limit
        }
      }
    }
  }

  var found = Map<Override, Minute>(), now = start
  while now < end {
    invariant start <= now <= end and has_all(found, curb, vehicle, start, now)

    current = at_minute(curb, vehicle, now)
    for i, override in current {
      invariant has_all(found, curb, vehicle, start, now)
      invariant every _, first in found { first <= now }
      invariant every done in current[..i] { found.has(done) }

      if not found.has(override) { found[override] = now }
    }

    next = timeline.next_change(curb, now, end)

    // Nothing new is set aside before the next change.
    prove every minute in now..next {
      every override: Override {
        if override.happens(curb, vehicle, minute) { override.happens(curb, vehicle, now) }
      }
    }

    now = next
  }

  prove every minute in start..end {
    every loser: Ruling {
      if ruling_at(curb, vehicle, minute) is some(winner)
          and (Override { winner, loser }).happens(curb, vehicle, minute) {
        found.has(Override { winner, loser })
      }
    }
  }

  found
}

spec fn has_all(
  found: Map<Override, Minute>,
  curb: Curb,
  vehicle: Vehicle,
  start: Minute,
  end: Minute,
) -> Bool {
  every minute in start..end {
    every override: Override {
      if override.happens(curb, vehicle, minute) {
        found.get(override) is some(first) and first <= minute
      }
    }
  }
}

fn at_minute(curb: Curb, vehicle: Vehicle, minute: Minute) -> List<Override> {
  claim every override: Override {
    result.has(override) == override.happens(curb, vehicle, minute)
  }

  winner = ruling_at(curb, vehicle, minute) else return []
  if winner.effect == :banned { return [] }
  var found = List<Override>()
  for sign in winner.sign + 1..curb.signs.size {
    invariant every override: Override {
      found.has(override)
        == (override.loser.sign < sign and override.happens(curb, vehicle, minute))
    }

    for position, clause in curb.signs[sign].clauses {
      invariant every override: Override {
        found.has(override)
          == ((override.loser.sign < sign
              or (override.loser.sign == sign and override.loser.clause < position))
            and override.happens(curb, vehicle, minute))
      }

      effect = clause.effect(curb.holidays, vehicle, minute) else continue
      if needs_warning(winner.effect, effect) {
        found.push(Override { winner, loser: Ruling { sign, clause: position, effect } })
      }
    }
  }

  found
}
