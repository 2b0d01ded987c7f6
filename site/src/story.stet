// Tells a stay step by step, so that an officer can explain the answer to a driver.
import ./advice { Advice }
import ./calendar { Minute }
import ./clause { Limit, Vehicle, VehicleKind }
import ./clocks { InForce, LimitClock, Tally, minutes_on }
import ./precedence { Curb, Ruling, Sign, ruling_at }
import ./stay { Violation }
import ./time_words { length }
import ./timeline
import ./wording

pub type Offense = used_up(Limit) | reserved_for(VehicleKind) | banned

pub data Reading { clock: LimitClock, left: Int }

pub type Note =
  | uncounted(minutes: Int)
  | counted(minutes: Int, readings: List<Reading>)
  | violation(offense: Offense, permits: List<Advice>)

pub data Step { key start: Minute, ruling: Ruling?, note: Note }

spec fn Step.minutes(self) -> Int {
  match @note {
    :uncounted(minutes) | :counted(minutes, _) => minutes
    :violation(_, _) => 0
  }
}

spec fn Step.readings(self) -> [Reading] {
  if @note is :counted(_, readings) { readings } else { [] }
}

spec fn Step.counts(self, clock: LimitClock) -> Bool {
  any reading in @readings() { reading.clock == clock }
}

spec fn counted_on(told: [Step], clock: LimitClock) -> Int {
  told.sum(step => if step.counts(clock) { step.minutes() } else { 0 })
}

// The step's clause rules throughout. It says what's left on each clock that runs, and on no other.
spec fn Step.is_true(self, curb: Curb, vehicle: Vehicle, arrival: Minute, end: Minute) -> Bool {
  @start < end
    and @minutes() == end - @start
    and (@note is :uncounted(_)) == @readings().is_empty()
    and (every minute in @start..end {
      ruling_at(curb, vehicle, minute) == @ruling and every clock: LimitClock {
        @counts(clock) == clocks.is_running(curb, vehicle, clock, minute)
      }
    })
    and every reading in @readings() {
      reading.left == reading.clock.limit - minutes_on(curb, vehicle, reading.clock, arrival, end)
    }
}

// The offense and the permits are those of a broken clause, and the vehicle has none of them.
spec fn Step.gives_reason(self, curb: Curb, vehicle: Vehicle, arrival: Minute) -> Bool {
  :violation(offense, permits) = @note else return false
  ruling = @ruling else return false
  if not (Violation { at: @start, ruling }).is_real(curb, vehicle, arrival) { return false }
  clause = curb.signs[ruling.sign].clauses[ruling.clause]
  is_right_offense = match offense {
    :used_up(limit) => ruling.effect == :limited(limit)
    :reserved_for(kind) =>
      clause.rule is :zone(its_kind, _) and its_kind == kind and kind != vehicle.kind
    :banned => ruling.effect == :banned and clause.rule is not :zone(_, _)
  }

  is_right_offense
    and permits.map(given => given.permit) == clause.except_permits
    and not clause.is_lifted_for(vehicle)
}

// The last step is the violation.
pub fn steps(curb: Curb, vehicle: Vehicle, arrival: Minute, violation: Violation) -> List<Step> {
  require arrival <= violation.at
  claim result.first()?.start == arrival
  claim every i in 1..result.size {
    result[i - 1].is_true(curb, vehicle, arrival, result[i].start)
  }

  claim result.last()?.start == violation.at and result.last()?.ruling == violation.ruling

  // The steps add up to the stay that the answer gives, less any grace.
  claim result.sum(step => step.minutes()) == violation.at - arrival

  // Given the real answer, the reason is true, no step overdraws a limit, and one that's said to be
  // used up was counted to its last minute.
  claim if stay.first_violation(curb, vehicle, arrival) returns some(answer)
      and answer == violation {
    result[result.size - 1].gives_reason(curb, vehicle, arrival)
      and (every step in result {
        every reading in step.readings() { reading.left >= 0 }
      })
      and if answer.ruling.effect is :limited(limit) {
        counted_on(result, LimitClock { sign: answer.ruling.sign, limit }) == limit
      }
  }

  // A permit is plainly said to lift the violation just when it puts that off or removes it.
  claim result.last()?.note is some(:violation(_, permits))
    and every given in permits { given.is_true(curb, vehicle, arrival, violation.at) }

  var told = List<Step>(), tally = Tally(), now = arrival
  while now < violation.at {
    invariant arrival <= now <= violation.at and (told.first()?.start else now) == arrival
    invariant every i in 0..told.size {
      told[i].is_true(curb, vehicle, arrival, told.get(i + 1)?.start else now)
    }

    invariant told.sum(step => step.minutes()) == now - arrival
    invariant tally.is_right(curb, vehicle, arrival, now)
    invariant if violation.ruling.effect is :limited(limit) {
      clock = LimitClock { sign: violation.ruling.sign, limit }
      counted_on(told, clock) == minutes_on(curb, vehicle, clock, arrival, now)
    }

    invariant every step in told {
      every reading in step.readings() {
        reading.left >= reading.clock.limit - tally.used(reading.clock)
      }
    }

    current = clocks.in_force(curb, vehicle, now)
    next = end_of(current, curb, vehicle, now, violation.at)
    prove every clock: LimitClock {
      minutes_on(curb, vehicle, clock, arrival, next)
        == minutes_on(curb, vehicle, clock, arrival, now)
          + (if current.clocks.has(clock) { next - now } else { 0 })
    } by {
      clocks.counts_steadily(curb, vehicle, clock, arrival, now, next)
    }

    tally.run(current.clocks, next - now)
    readings = current.clocks.map(clock => Reading { clock, left: tally.left(clock) })
    note: Note = if readings.is_empty() {
      :uncounted(next - now)
    } else {
      :counted(next - now, readings)
    }

    told.push(Step { start: now, ruling: current.ruling, note })
    now = next
  }

  told.push(Step {
    start: violation.at,
    ruling: violation.ruling,
    note: :violation(
      offense_of(curb.signs, violation.ruling),
      advice.on(violation, curb, vehicle, arrival),
    ),
  })

  told
}

// A step lasts until another clause rules, or a clock starts or stops, or else until `end`.
fn end_of(current: InForce, curb: Curb, vehicle: Vehicle, start: Minute, end: Minute) -> Minute {
  proved require start < end and current.holds(curb, vehicle, start)
  claim start < result <= end
  claim every minute in start..result { current.holds(curb, vehicle, minute) }

  var now = timeline.next_change(curb, start, end)
  while now < end and clocks.in_force(curb, vehicle, now) == current {
    now = timeline.next_change(curb, now, end)
  }

  now
}

fn offense_of(signs: [Sign], ruling: Ruling) -> Offense {
  match (ruling.effect, ruling.clause_in(signs).rule) {
    (:limited(limit), _) => :used_up(limit)
    (_, :zone(kind, _)) => :reserved_for(kind)
    else => :banned
  }
}

pub fn Note.text(self, signs: [Sign]) -> Text {
  match self {
    :uncounted(minutes) => "{length(minutes)}, with no clock running."
    :counted(minutes, [only]) => "{length(minutes)} counted, which leaves {length(only.left)}."
    :counted(minutes, readings) => {
      left = wording.listed(readings.map(reading => reading.text()))
      "{length(minutes)} counted, which leaves {left}."
    }
    :violation(offense, permits) => "{offense.text()} {advice.text(permits, signs)}"
  }
}

fn Reading.text(self) -> Text { "{length(@left)} of the {wording.limit(@clock.limit)} limit" }

fn Offense.text(self) -> Text {
  match self {
    :used_up(limit) => "The {wording.limit(limit)} limit is used up."
    :reserved_for(kind) => "The curb is reserved for {kind.plural}."
    :banned => "The vehicle is banned."
  }
}
