// What a first visit shows.
import ./beat { Beat }
import ./calendar { Weekday }
import ./clause { Clause }
import ./pole { Pole }
import ./schedule { Schedule, Weeks }

const weekdays: List<Weekday> = Weekday.all[..5]
const monday_to_saturday: List<Weekday> = Weekday.all[..6]

fn hours(days: [Weekday], start: Int, end: Int, weeks: Weeks = :weekly) -> Schedule {
  Schedule { days, start: start * 60, end: end * 60, weeks }
}

pub fn first_beat() -> Beat {
  var sample = Beat(downtown())
  sample.add(residential())
  sample
}

fn downtown() -> Pole {
  var pole = Pole("Market St & 4th")
  pole.append_sign([Clause { rule: :no_stopping, schedule: hours(weekdays, 16, 18) }])
  pole.append_sign([
    Clause {
      rule: :street_cleaning,
      schedule: hours([:tuesday], 8, 11, weeks: :alternate(is_odd: false)),
    },
  ])
  pole.append_sign([
    Clause {
      rule: :zone(:truck, 30),
      schedule: hours(weekdays, 6, 9),
      except_permits: ["CONTRACTOR"],
    },
  ])
  pole.append_sign([
    Clause {
      rule: :time_limit(120),
      schedule: hours(monday_to_saturday, 8, 20),
      except_permits: ["ZONE A", "DISABLED"],
    },
  ])
  pole
}

fn residential() -> Pole {
  var pole = Pole("Alder Ave & 19th")
  pole.append_sign([
    Clause {
      rule: :street_cleaning,
      schedule: hours([:thursday], 12, 14, weeks: :monthly([:first, :third])),
    },
  ])
  pole.append_sign([Clause { rule: :zone(:bus, none), schedule: hours(weekdays, 7, 9) }])
  pole.append_sign([
    Clause {
      rule: :time_limit(240),
      schedule: hours(monday_to_saturday, 9, 18),
      except_permits: ["ZONE C", "VISITOR"],
    },
    Clause { rule: :permit_only, schedule: hours(Weekday.all, 23, 5), except_permits: ["ZONE C"] },
  ])
  pole
}
