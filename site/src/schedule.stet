// When a clause is in force.
import time
import ./calendar {
  ClockTime, Day, Minute, Ordinal, Weekday, clock_time_of, day_of, horizon_days, minutes_a_day,
}
import ./dates { Dates, is_within }
import ./holiday { Holiday, is_holiday }

pub type Weeks = weekly | alternate(is_odd: Bool) | monthly(List<Ordinal>)

pub table OnHolidays | label: Str {
  as_usual           | "As usual"
  except             | "Except holidays"
  also               | "And holidays"
}

// The hours include `start` and leave out `end`. If `end` isn't later, they run into the next day,
// and still belong to the day on which they began. So midnight to midnight is all day.
pub data Schedule {
  days: List<Weekday>,
  start: ClockTime = 0,
  end: ClockTime = 0,
  weeks: Weeks = :weekly,
  dates: Dates = :all_year,
  on_holidays: OnHolidays = :as_usual,
}

spec fn is_posted_day(schedule: Schedule, holidays: [Holiday], day: Day) -> Bool {
  is_within(schedule.dates, day)
    and if is_holiday(holidays, day) and schedule.on_holidays != :as_usual {
      schedule.on_holidays == :also
    } else {
      is_usual_day(schedule, day)
    }
}

spec fn is_usual_day(schedule: Schedule, day: Day) -> Bool {
  date = calendar.date_of(day)
  days_left = time.month_length(date.year, date.month) - date.day
  schedule.days.has(calendar.weekday_of(day)) and match schedule.weeks {
    :weekly => true
    :alternate(is_odd) => calendar.is_in_odd_week(day) == is_odd
    :monthly(ordinals) => (ordinals.has(:first) and 1 <= date.day <= 7)
      or (ordinals.has(:second) and 8 <= date.day <= 14)
      or (ordinals.has(:third) and 15 <= date.day <= 21)
      or (ordinals.has(:fourth) and 22 <= date.day <= 28)
      or (ordinals.has(:last) and days_left < 7)
  }
}

// The hours run from `start` on this day until the clock next shows `end`.
pub spec fn is_in_hours(schedule: Schedule, day: Day, minute: Minute) -> Bool {
  last_day = if schedule.end > schedule.start { day } else { day + 1 }
  day * 24 * 60 + schedule.start <= minute < last_day * 24 * 60 + schedule.end
}

fn Weeks.includes(self, day: Day) -> Bool {
  match self {
    :weekly => true
    :alternate(is_odd) => calendar.is_in_odd_week(day) == is_odd
    :monthly(ordinals) => ordinals.any(ordinal => ordinal.includes(day))
  }
}

pub fn Schedule.begins_on(self, holidays: [Holiday], day: Day) -> Bool {
  claim result == is_posted_day(self, holidays, day)

  is_usual = @days.has(calendar.weekday_of(day)) and @weeks.includes(day)
  is_on = match @on_holidays {
    :as_usual => is_usual
    :except => is_usual and not holiday.any_on(holidays, day)
    :also => is_usual or holiday.any_on(holidays, day)
  }

  is_on and @dates.includes(day)
}

pub fn Schedule.is_all_day(self) -> Bool { @start == 0 and @end == 0 }

pub fn Schedule.covers(self, holidays: [Holiday], minute: Minute) -> Bool {
  claim result == any day: Day {
    is_in_hours(self, day, minute) and is_posted_day(self, holidays, day)
  }

  // Proofs about a whole stay rely on this, since they ask about minutes that the code skips.
  claim never panics

  (day, now) = (day_of(minute), clock_time_of(minute))
  if @start < @end { return @start <= now < @end and @begins_on(holidays, day) }
  (now >= @start and @begins_on(holidays, day)) or (now < @end and @begins_on(holidays, day - 1))
}

// The last date is over, and so are any hours that would begin on it.
pub spec fn is_over(schedule: Schedule, minute: Minute) -> Bool {
  :span(span) = schedule.dates else return false
  last = span.last.day_number()
  day_of(minute) > last
    and not (schedule.end <= schedule.start and minute < (last + 1) * 24 * 60 + schedule.end)
}

pub fn Schedule.has_expired(self, minute: Minute) -> Bool {
  claim result == is_over(self, minute)

  // What has expired never comes back.
  claim every holidays: List<Holiday> {
    every later: Minute {
      if result and later >= minute { not @covers(holidays, later) }
    }
  }

  :span(span) = @dates else return false
  past_midnight = if @start < @end { 0 } else { @end }
  minute >= calendar.start_of(span.last.day_number() + 1) + past_midnight
}

// Returns the next minute at which the hours could begin or end, or else midnight.
pub fn Schedule.next_change(self, minute: Minute) -> Minute {
  claim result > minute
  claim every holidays: List<Holiday> {
    every later in minute..result { @covers(holidays, later) == @covers(holidays, minute) }
  }

  now = clock_time_of(minute)
  var edge: Int = minutes_a_day
  if now < @start { edge = @start }
  if now < @end < edge { edge = @end }
  minute + (edge - now)
}

// Lists the first few days on which the hours begin, from `start` to the horizon.
pub fn Schedule.next_days(self, holidays: [Holiday], start: Day, count: Size) -> List<Day> {
  claim result.size <= count and every day in result { day >= start and @begins_on(holidays, day) }
  claim every i in 1..result.size { result[i - 1] < result[i] }

  // None is skipped.
  spec end = if result.size < count { start + horizon_days } else { result.last() else start }
  claim every day in start..end { result.has(day) or not @begins_on(holidays, day) }

  var found = List<Day>()
  for day in start..start + horizon_days {
    invariant every earlier in start..day {
      found.has(earlier) or not @begins_on(holidays, earlier)
    }

    invariant every earlier in found { earlier < day }

    if found.size == count { break }
    if @begins_on(holidays, day) { found.push(day) }
  }

  found
}
