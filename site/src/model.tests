// A slow model of the rules in README.md, which paints each clause's hours onto a strip of minutes.
// It shares the program's types, and must call none of its functions.
import time
import ./calendar { ClockTime, Day, Minute, Ordinal, Weekday }
import ./clause { Clause, Effect, Rule, Vehicle, VehicleKind }
import ./dates { Dates }
import ./helpers { at }
import ./holiday { Holiday }
import ./precedence { Curb, Ruling }
import ./schedule { Schedule, Weeks }
import ./stay { Violation }

// Six weeks from the arrival take in every week of some month.
pub const strip_minutes = 42 * 1440

const an_even_monday = at("2027-01-11 00:00") / 1440

pub data Case { curb: Curb, vehicle: Vehicle, arrival: Minute }

pub fn Case.end(self) -> Minute { @arrival + strip_minutes }

fn month_of(day: Day) -> Int { time.Date.from_day_number(day).month }

// A season is laid out in the year in which it begins, which is this one or the last.
fn is_in_dates(dates: Dates, day: Day) -> Bool {
  date = time.Date.from_day_number(day)
  match dates {
    :all_year => true
    :span(span) => span.first <= date <= span.last
    :season(first, last) => [date.year - 1, date.year].any(year => {
      last_year = if (last.month, last.day) < (first.month, first.day) { year + 1 } else { year }
      start: (Int, Int, Int) = if first.day > time.days_in_month(year, first.month) {
        (year, 3, 1)
      } else {
        (year, first.month, first.day)
      }

      end: (Int, Int, Int) =
        (last_year, last.month, min(last.day, time.days_in_month(last_year, last.month)))
      today: (Int, Int, Int) = (date.year, date.month, date.day)
      start <= today <= end
    })
  }
}

fn is_holiday(holiday: Holiday, day: Day) -> Bool {
  date = time.Date.from_day_number(day)
  match holiday.date {
    :once(only) => date == only
    :yearly(each_year) => time.Date.of(date.year, each_year.month, each_year.day) == date
    :floating(ordinal, weekday, month) => date.month == month
      and is_usual_day(Schedule { days: [weekday], weeks: :monthly([ordinal]) }, day)
  }
}

fn is_posted_day(schedule: Schedule, holidays: [Holiday], day: Day) -> Bool {
  if not is_in_dates(schedule.dates, day) { return false }
  if holidays.any(holiday => is_holiday(holiday, day)) {
    if schedule.on_holidays == :except { return false }
    if schedule.on_holidays == :also { return true }
  }

  is_usual_day(schedule, day)
}

fn is_usual_day(schedule: Schedule, day: Day) -> Bool {
  weekday = time.Date.from_day_number(day).weekday() - 1
  if not schedule.days.has(Weekday.all[weekday]) { return false }
  match schedule.weeks {
    :weekly => true
    :alternate(is_odd) => ((day - weekday - an_even_monday) % 14 != 0) == is_odd
    :monthly(ordinals) => {
      earlier = [7, 14, 21, 28].count(back => month_of(day - back) == month_of(day))
      ordinals.any(ordinal => match ordinal {
        :first => earlier == 0
        :second => earlier == 1
        :third => earlier == 2
        :fourth => earlier == 3
        :last => month_of(day + 7) != month_of(day)
      })
    }
  }
}

// Lists the minutes in these hours, counted from the arrival.
pub fn Case.offsets_in(self, schedule: Schedule) -> List<Int> {
  var offsets = List<Int>()
  end = if schedule.end > schedule.start { schedule.end } else { schedule.end + 1440 }
  for day in @arrival / 1440 - 2..=@end() / 1440 {
    if not is_posted_day(schedule, @curb.holidays, day) { continue }
    for minute in day * 1440 + schedule.start..day * 1440 + end {
      if @arrival <= minute < @end() { offsets.push(minute - @arrival) }
    }
  }

  offsets
}

// What the clause says to the vehicle during its hours.
pub fn Case.meaning(self, clause: Clause) -> Effect? {
  if clause.only_for is some(kind) and kind != @vehicle.kind { return none }
  if @vehicle.permits.any(permit => clause.except_permits.has(permit)) { return none }
  match clause.rule {
    :free_parking => :allowed
    :time_limit(limit) => :limited(limit)
    :zone(kind, none) if kind == @vehicle.kind => :allowed
    :zone(kind, some(limit)) if kind == @vehicle.kind => :limited(limit)
    else => :banned
  }
}

table allowance(effect: Effect) -> Int {
  :banned         => 0
  :limited(limit) => limit
  :allowed        => Int.max_value()
}

// Gives the ruling at each minute from the arrival. Higher signs paint over lower ones, and on one
// sign, a clause paints over another that allows longer.
pub fn Case.strip(self) -> List<Ruling?> {
  var strip = List<Ruling?>.filled(strip_minutes, none)
  for sign in reverse 0..@curb.signs.size {
    for position, clause in @curb.signs[sign].clauses {
      effect = @meaning(clause) else continue
      for offset in @offsets_in(clause.schedule) {
        if strip[offset] is some(under) and under.sign == sign {
          if allowance(under.effect) <= allowance(effect) { continue }
        }

        strip[offset] = Ruling { sign, clause: position, effect }
      }
    }
  }

  strip
}

// Gives the limits that count each minute from the arrival, in their order on the sign.
pub fn Case.counting(self, strip: [Ruling?]) -> List<List<Ruling>> {
  var counting = List<List<Ruling>>.filled(strip_minutes, [])
  for sign, posted in @curb.signs {
    for position, clause in posted.clauses {
      some(:limited(limit)) = @meaning(clause) else continue
      for offset in @offsets_in(clause.schedule) {
        if strip[offset]?.sign == sign {
          counting[offset].push(Ruling { sign, clause: position, effect: :limited(limit) })
        }
      }
    }
  }

  counting
}

// Returns none if there's no violation on the strip.
pub fn Case.violation(self) -> Violation? {
  strip = @strip()
  var used = Map<(Int, Int), Int>()
  for offset, limits in @counting(strip) {
    ruling = strip[offset] else continue
    if ruling.effect == :banned { return Violation { at: @arrival + offset, ruling } }
    for length in Set.of(limits.map(limit => allowance(limit.effect))) {
      used.get_or_insert((ruling.sign, length), 0) += 1
    }

    broken = limits.filter(limit => {
      used[(limit.sign, allowance(limit.effect))] > allowance(limit.effect)
    })

    if broken.min_by(limit => (allowance(limit.effect), limit.clause)) is some(named) {
      return Violation { at: @arrival + offset, ruling: named }
    }
  }

  none
}

// A used-up limit is followed by the grace, as far as the next ban. Returns none if the strip ends
// too soon to tell.
pub fn Case.departure(self, grace: Int) -> Minute? {
  violation = try @violation()
  if violation.ruling.effect == :banned { return violation.at }
  after = @strip()[violation.at - @arrival..]
  if after.size < grace { return none }
  violation.at + (after[..grace].find_where(ruling => ruling?.effect == :banned) else grace)
}
