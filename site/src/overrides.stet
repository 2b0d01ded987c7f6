// Finds the clauses that precedence overrides, which are of two sorts. A ban that's set aside is
// right for a loading zone above "No parking", and costs someone a tow if a time limit was dragged
// above street cleaning by mistake. A limit that a longer one outranks does nothing.
import ./answer
import ./calendar { Minute }
import ./clause { Effect, Vehicle, VehicleKind }
import ./precedence { Curb, Ruling, ruling_at }
import ./stay { Grace }
import ./timeline

pub data Override { winner: Ruling, loser: Ruling }

// Each override has the first minute at which it happens. One search finds both sorts.
pub data Findings {
  bans_set_aside: Map<Override, Minute> = Map(),
  limits_outranked: Map<Override, Minute> = Map(),
}

spec fn Findings.first_minute(self, override: Override) -> Minute? {
  if override.loser.effect == :banned {
    @bans_set_aside.get(override)
  } else {
    @limits_outranked.get(override)
  }
}

fn Findings.note(edit self, override: Override, minute: Minute) {
  edit sort = if override.loser.effect == :banned { @bans_set_aside } else { @limits_outranked }
  if not sort.has(override) { sort[override] = minute }
}

// Free parking above a limit is an ordinary way to give some hours off.
table needs_warning(winner: Effect, loser: Effect) -> Bool {
  :banned         | _                => false
  _               | :banned          => true
  :limited(given) | :limited(posted) => given > posted
  _               | _                => false
}

// The clause says this to the vehicle at this minute, whatever the other signs say.
spec fn is_posted(curb: Curb, vehicle: Vehicle, posted: Ruling, minute: Minute) -> Bool {
  Ruling { sign, clause, effect } = posted
  sign < curb.signs.size
    and clause < curb.signs[sign].clauses.size
    and curb.signs[sign].clauses[clause].effect(curb.holidays, vehicle, minute) == effect
}

spec fn Override.happens(self, curb: Curb, vehicle: Vehicle, minute: Minute) -> Bool {
  is_posted(curb, vehicle, @loser, minute)
    and ruling_at(curb, vehicle, minute) == @winner
    and match @loser.effect {
      :banned => @winner.effect != :banned
      :limited(posted) => @winner.effect is :limited(given) and given > posted
      :allowed => false
    }
}

pub fn find(curb: Curb, vehicle: Vehicle, start: Minute, end: Minute) -> Findings {
  require start <= end
  claim are_true(result, curb, vehicle, start, end)
  claim has_all(result, curb, vehicle, start, end)

  // A supervisor who's warned of no limit can trust that none gives way to a longer one.
  claim if result.limits_outranked.is_empty() {
    every minute in start..end {
      every posted: Ruling {
        if is_posted(curb, vehicle, posted, minute)
            and posted.effect is :limited(limit)
            and ruling_at(curb, vehicle, minute)?.effect is some(:limited(given)) {
          given <= limit
        }
      }
    }
  }

  var found = Findings {}, now = start
  while now < end {
    invariant start <= now <= end and has_all(found, curb, vehicle, start, now)
    invariant are_true(found, curb, vehicle, start, now)

    current = at_minute(curb, vehicle, now)
    for i, override in current {
      invariant has_all(found, curb, vehicle, start, now)
      invariant are_true(found, curb, vehicle, start, now + 1)
      invariant every done in current[..i] { found.first_minute(done) is not none }

      found.note(override, now)
    }

    next = timeline.next_change(curb, now, end)

    // Nothing new is set aside before the next change.
    prove every minute in now..next {
      every override: Override {
        if override.happens(curb, vehicle, minute) { override.happens(curb, vehicle, now) }
      }
    }

    now = next
  }

  prove every minute in start..end {
    every loser: Ruling {
      if ruling_at(curb, vehicle, minute) is some(winner)
          and (Override { winner, loser }).happens(curb, vehicle, minute) {
        found.first_minute(Override { winner, loser }) is not none
      }
    }
  }

  found
}

// Each one is listed with its own sort, and happens at the minute that's given.
spec fn are_true(
  found: Findings,
  curb: Curb,
  vehicle: Vehicle,
  start: Minute,
  end: Minute,
) -> Bool {
  (every override, minute in found.bans_set_aside {
    override.loser.effect == :banned
      and start <= minute < end
      and override.happens(curb, vehicle, minute)
  })
    and every override, minute in found.limits_outranked {
      override.loser.effect is :limited(_)
        and start <= minute < end
        and override.happens(curb, vehicle, minute)
    }
}

// Each one that happens is listed, with no later a minute than that.
spec fn has_all(found: Findings, curb: Curb, vehicle: Vehicle, start: Minute, end: Minute) -> Bool {
  every minute in start..end {
    every override: Override {
      if override.happens(curb, vehicle, minute) {
        found.first_minute(override) is some(first) and first <= minute
      }
    }
  }
}

fn at_minute(curb: Curb, vehicle: Vehicle, minute: Minute) -> List<Override> {
  claim every override: Override {
    result.has(override) == override.happens(curb, vehicle, minute)
  }

  winner = ruling_at(curb, vehicle, minute) else return []
  if winner.effect == :banned { return [] }
  var found = List<Override>()
  for sign in winner.sign + 1..curb.signs.size {
    invariant every override: Override {
      found.has(override)
        == (override.loser.sign < sign and override.happens(curb, vehicle, minute))
    }

    for position, clause in curb.signs[sign].clauses {
      invariant every override: Override {
        found.has(override)
          == ((override.loser.sign < sign
              or (override.loser.sign == sign and override.loser.clause < position))
            and override.happens(curb, vehicle, minute))
      }

      effect = clause.effect(curb.holidays, vehicle, minute) else continue
      if needs_warning(winner.effect, effect) {
        found.push(Override { winner, loser: Ruling { sign, clause: position, effect } })
      }
    }
  }

  found
}

// Adds the bans that are set aside during the stay to those known from the week that's drawn. That
// week can be turned away from the stay, and two monthly clauses may not meet again for over a
// year.
pub fn with_bans_in_stay(
  known: Map<Override, Minute>,
  curb: Curb,
  vehicle: Vehicle,
  arrival: Minute,
  grace: Grace,
) -> Map<Override, Minute> {
  // Nobody is told to stay through a posted ban, without a warning that names it.
  claim every minute in arrival..answer.of_stay(curb, vehicle, arrival, grace).stay_end() {
    every ban: Ruling {
      if ban.effect == :banned and is_posted(curb, vehicle, ban, minute) {
        ruling_at(curb, vehicle, minute) is some(winner)
          and result.has(Override { winner, loser: ban })
      }
    }
  }

  claim every override, minute in known { result.get(override) == minute }
  claim every override, minute in result {
    known.has(override)
      or (override.loser.effect == :banned and override.happens(curb, vehicle, minute))
  }

  end = answer.of_stay(curb, vehicle, arrival, grace).stay_end()
  var found = known
  for override, minute in find(curb, vehicle, arrival, end).bans_set_aside {
    if not found.has(override) { found[override] = minute }
  }

  found
}

// Lists each other kind of vehicle for which a ban is set aside, if it has this one's permits.
pub fn other_kinds_with_a_ban_set_aside(
  curb: Curb,
  vehicle: Vehicle,
  start: Minute,
  end: Minute,
) -> List<VehicleKind> {
  require start <= end
  claim every kind: VehicleKind {
    result.has(kind)
      == (kind != vehicle.kind and any minute in start..end {
        any override: Override {
          override.loser.effect == :banned
            and override.happens(curb, Vehicle { ..vehicle, kind }, minute)
        }
      })
  }

  VehicleKind.all.filter(kind => {
    other = Vehicle { kind, permits: copy vehicle.permits }
    kind != vehicle.kind and has_a_ban_set_aside(curb, other, start, end)
  })
}

fn has_a_ban_set_aside(curb: Curb, vehicle: Vehicle, start: Minute, end: Minute) -> Bool {
  require start <= end
  claim result == any minute in start..end {
    any override: Override {
      override.loser.effect == :banned and override.happens(curb, vehicle, minute)
    }
  }

  not find(curb, vehicle, start, end).bans_set_aside.is_empty()
}
