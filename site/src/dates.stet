// The dates to which a clause is limited.
import time
import ./calendar { CalendarDate, Day }

const a_leap_year = 2000

// It comes each year, unless it's February 29.
pub data MonthDay { month: time.Month, day: time.Day }
  where day <= time.days_in_month(a_leap_year, month)

// Returns none if no year has such a day.
pub fn month_day(month: time.Month, day: time.Day) -> MonthDay? {
  if day > time.days_in_month(a_leap_year, month) { return none }
  MonthDay { month, day }
}

pub data Span { first: time.Date, last: time.Date } where first.day_number() <= last.day_number()

// Both ends are included. A season whose last day comes before its first runs over New Year.
pub type Dates = all_year | season(first: MonthDay, last: MonthDay) | span(Span)

// Where the year has no February 29, a season begins on March 1.
spec fn has_begun(first: MonthDay, date: CalendarDate) -> Bool {
  if first.day > time.month_length(date.year, first.month) { return date.month >= 3 }
  date.month > first.month or (date.month == first.month and date.day >= first.day)
}

// Where the year has no February 29, a season ends on February 28.
spec fn has_ended(last: MonthDay, date: CalendarDate) -> Bool {
  last_day = min(last.day, time.month_length(date.year, last.month))
  date.month > last.month or (date.month == last.month and date.day > last_day)
}

pub spec fn is_within(dates: Dates, day: Day) -> Bool {
  date = calendar.date_of(day)
  match dates {
    :all_year => true
    :span(span) => span.first.day_number() <= day <= span.last.day_number()
    :season(first, last) => {
      is_over_new_year =
        last.month < first.month or (last.month == first.month and last.day < first.day)
      if is_over_new_year {
        has_begun(first, date) or not has_ended(last, date)
      } else {
        has_begun(first, date) and not has_ended(last, date)
      }
    }
  }
}

// December 1 is 1201, so these numbers are in the order of the year.
fn place_in_year(month: time.Month, day: time.Day) -> Int { month * 100 + day }

pub fn Dates.includes(self, day: Day) -> Bool {
  claim result == is_within(self, day)

  match self {
    :all_year => true
    :span(span) => span.first.day_number() <= day <= span.last.day_number()
    :season(first, last) => {
      date = calendar.date_of(day)
      now = place_in_year(date.month, date.day)
      (start, end) = (place_in_year(first.month, first.day), place_in_year(last.month, last.day))
      if start <= end { start <= now <= end } else { now >= start or now <= end }
    }
  }
}
