import time
import ./calendar { Day, Minute, Weekday }
import ./clause { Clause, Limit, Vehicle }
import ./dates { Dates, MonthDay, Span }
import ./holiday { Holiday }
import ./precedence { Curb, Sign }
import ./schedule { Schedule }

pub const weekdays: List<Weekday> = [:monday, :tuesday, :wednesday, :thursday, :friday]
pub const always = Schedule { days: Weekday.all }

// Reads a time such as "2027-01-11 09:30", which is a Monday.
pub fn at(text: Str) -> Minute {
  moment = time.parse("{text.replace(" ", "T")}:00Z") else panic("not a time")
  moment.ms() / 60_000
}

pub fn date_at(text: Str) -> time.Date { time.Date.parse(text) else panic("not a date") }

pub fn day_at(text: Str) -> Day { date_at(text).day_number() }

pub fn span(first: Str, last: Str) -> Dates {
  :span(Span { first: date_at(first), last: date_at(last) })
}

// Each end is a month and a day.
pub fn season(first: (Int, Int), last: (Int, Int)) -> Dates {
  :season(MonthDay { month: first.0, day: first.1 }, MonthDay { month: last.0, day: last.1 })
}

pub fn hours(days: [Weekday], start: Int, end: Int) -> Schedule {
  Schedule { days, start: start * 60, end: end * 60 }
}

pub const mlk_day = Holiday { name: "MLK Day", date: :floating(:third, :monday, 1) }
pub const parade = Holiday { name: "Parade", date: :once(date_at("2027-01-26")) }

pub const car = Vehicle { kind: :car }
pub const truck = Vehicle { kind: :truck }
pub const resident = Vehicle { kind: :car, permits: ["ZONE A"] }

pub const two_hours = Clause {
  rule: :time_limit(120),
  schedule: hours(weekdays, 8, 18),
  except_permits: ["ZONE A"],
}

pub const cleaning = Clause {
  rule: :street_cleaning,
  schedule: Schedule { ..hours([:tuesday], 9, 11), weeks: :alternate(is_odd: false) },
}

pub const loading = Clause { rule: :zone(:truck, 30), schedule: hours(weekdays, 6, 9) }

pub fn posted_limit(minutes: Limit, days: [Weekday], start: Int, end: Int) -> Clause {
  Clause { rule: :time_limit(minutes), schedule: hours(days, start, end) }
}

// Puts each clause on a sign of its own, from the top down.
pub fn stack(clauses: [Clause]) -> Curb {
  Curb {
    signs: List.filled_by(clauses.size, i => Sign { id: i, clauses: [clauses[i]] }),
    holidays: [],
  }
}

pub fn one_sign(clauses: [Clause]) -> Curb {
  Curb { signs: [Sign { id: 0, clauses }], holidays: [] }
}
