// Draws poles, vehicles and arrivals to compare with the model. It has few permits and favors round
// times, so that clauses often overlap, tie and lift each other.
import random
import time
import ./calendar { ClockTime, Day, Ordinal, Weekday }
import ./clause { Clause, Limit, Rule, Vehicle, VehicleKind }
import ./dates { Dates, MonthDay, Span }
import ./helpers { at }
import ./holiday { Holiday, HolidayDate }
import ./model { Case }
import ./precedence { Curb, Sign }
import ./schedule { OnHolidays, Schedule, Weeks }

// Arrivals come in the 90 days after one of these: before day 0, a year of 53 weeks, a leap day, a
// century without one, the end of the calendar's 400 years, and the ends of a date field's range.
const seasons = [
  at("1969-11-01 00:00"),
  at("2026-11-01 00:00"),
  at("2027-06-01 00:00"),
  at("2028-01-01 00:00"),
  at("2100-01-01 00:00"),
  at("2369-11-01 00:00"),
  at("0001-01-01 00:00"),
  at("9999-08-01 00:00"),
]

pub fn draw(seed: u64) -> Case {
  var dice = Dice { source: random.new(seed), kind: VehicleKind.all[Int(seed % 5)] }
  dice.day = seasons[dice.below(seasons.size)] / 1440 + dice.below(90)
  var signs = List<Sign>()
  for id in 0..1 + dice.below(4) {
    signs.push(Sign { id, clauses: List.filled_by(1 + dice.below(3), _ => dice.clause()) })
  }

  vehicle = Vehicle { kind: dice.kind, permits: dice.permits() }
  Case {
    curb: Curb { signs, holidays: dice.holidays() },
    vehicle,
    arrival: dice.day * 1440 + dice.clock_time(),
  }
}

// Draws signs that are crowded with limits of a few lengths, which often share a clock or run out
// together.
pub fn draw_crowded(seed: u64) -> Case {
  var dice = Dice { source: random.new(seed), kind: :truck, day: at("2027-01-13 00:00") / 1440 }
  var signs = List<Sign>()
  for id in 0..1 + dice.below(2) {
    signs.push(Sign { id, clauses: List.filled_by(2 + dice.below(4), _ => dice.crowded_clause()) })
  }

  vehicle = Vehicle { kind: dice.kind, permits: dice.permits() }
  Case {
    curb: Curb { signs, holidays: dice.holidays() },
    vehicle,
    arrival: at("2027-01-11 00:00") + 240 * dice.below(42),
  }
}

// `kind` is the vehicle's, which clauses name more often than the others. `day` is the
// arrival's, near which dates are drawn.
type Dice { source: random.Rng, kind: VehicleKind, day: Day = 0 }

fn Dice.below(edit self, count: Int) -> Int { @source.below(count) }

fn Dice.one_in(edit self, count: Int) -> Bool { @below(count) == 0 }

fn Dice.clause(edit self) -> Clause {
  Clause {
    rule: @rule(),
    schedule: @schedule(),
    only_for: if @one_in(4) { @vehicle_kind() } else { none },
    except_permits: @permits(),
  }
}

fn Dice.crowded_clause(edit self) -> Clause {
  limit = 240 * (1 + @below(3))
  rule: Rule = match @below(8) {
    0 => @rule()
    1 => :zone(@kind, limit)
    else => :time_limit(limit)
  }

  days = Weekday.all.filter(_ => not @one_in(4))
  schedule = Schedule {
    days,
    start: 240 * @below(6),
    end: 240 * @below(6),
    on_holidays: @on_holidays(),
  }

  Clause { rule, schedule, except_permits: @permits() }
}

fn Dice.rule(edit self) -> Rule {
  match @below(14) {
    0 => :no_parking
    1 => :no_stopping
    2 => :street_cleaning
    3 => :permit_only
    4 => :zone(@vehicle_kind(), none)
    5 | 6 => :zone(@vehicle_kind(), @limit())
    7 | 8 => :free_parking
    else => :time_limit(@limit())
  }
}

fn Dice.schedule(edit self) -> Schedule {
  weeks: Weeks = match @below(4) {
    0 => :alternate(@one_in(2))
    1 => :monthly(Ordinal.all.filter(_ => @one_in(2)))
    else => :weekly
  }

  days = Weekday.all.filter(_ => not @one_in(3))
  Schedule {
    days,
    start: @clock_time(),
    end: @clock_time(),
    weeks,
    dates: @dates(),
    on_holidays: @on_holidays(),
  }
}

fn Dice.on_holidays(edit self) -> OnHolidays { OnHolidays.all[@below(3)] }

fn Dice.holidays(edit self) -> List<Holiday> {
  List.filled_by(@below(6), _ => Holiday { name: "Feast", date: @holiday_date() })
}

fn Dice.holiday_date(edit self) -> HolidayDate {
  match @below(3) {
    0 => :once(@date())
    1 => :yearly(@month_day())
    else => :floating(Ordinal.all[@below(5)], Weekday.all[@below(7)], @date().month)
  }
}

fn Dice.dates(edit self) -> Dates {
  match @below(6) {
    0 => :season(@month_day(), @month_day())
    1 => {
      (one, other) = (@date(), @date())
      :span(
        if one <= other {
          Span { first: one, last: other }
        } else {
          Span { first: other, last: one }
        }
      )
    }
    else => :all_year
  }
}

// Half of them are within a few days of the arrival.
fn Dice.date(edit self) -> time.Date {
  offset = if @one_in(2) { @below(7) - 2 } else { @below(60) - 15 }
  time.Date.from_day_number(@day + offset)
}

fn Dice.month_day(edit self) -> MonthDay {
  if @one_in(6) { return MonthDay { month: 2, day: 29 } }
  date = @date()
  MonthDay { month: date.month, day: date.day }
}

fn Dice.vehicle_kind(edit self) -> VehicleKind {
  if @one_in(2) { @kind } else { VehicleKind.all[@below(5)] }
}

fn Dice.permits(edit self) -> List<Text> {
  names: List<Text> = ["A", "B", "C"]
  names.filter(_ => @one_in(3))
}

fn Dice.limit(edit self) -> Limit {
  if @one_in(2) {
    240 * (1 + @below(3))
  } else {
    1 + @below(if @one_in(2) { 600 } else { 4320 })
  }
}

fn Dice.clock_time(edit self) -> ClockTime {
  if @one_in(3) { @below(1440) } else { 240 * @below(6) }
}
