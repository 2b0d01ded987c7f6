// The days that a pole treats as holidays. None moves off a weekend.
import time
import ./calendar { CalendarDate, Day, Ordinal, Weekday }
import ./dates { MonthDay }

pub type HolidayDate =
  | once(time.Date)
  | yearly(MonthDay)
  | floating(ordinal: Ordinal, weekday: Weekday, month: time.Month)

pub data Holiday { name: Text, date: HolidayDate } where not name.is_empty()

pub spec fn is_day_of(holiday: Holiday, day: Day) -> Bool {
  date = calendar.date_of(day)
  match holiday.date {
    :once(only) => only.day_number() == day
    :yearly(each_year) => date.month == each_year.month and date.day == each_year.day
    :floating(ordinal, weekday, month) => date.month == month
      and calendar.weekday_of(day) == weekday
      and match ordinal {
        :first => 1 <= date.day <= 7
        :second => 8 <= date.day <= 14
        :third => 15 <= date.day <= 21
        :fourth => 22 <= date.day <= 28
        :last => time.month_length(date.year, date.month) - date.day < 7
      }
  }
}

pub spec fn is_holiday(holidays: [Holiday], day: Day) -> Bool {
  any holiday in holidays { is_day_of(holiday, day) }
}

// `date` is the day's, which is worked out once for a whole list.
fn Holiday.falls_on(self, day: Day, date: CalendarDate) -> Bool {
  claim if date == calendar.date_of(day) { result == is_day_of(self, day) }

  match @date {
    :once(only) => only.day_number() == day
    :yearly(each_year) => date.month == each_year.month and date.day == each_year.day
    :floating(ordinal, weekday, month) =>
      date.month == month and calendar.weekday_of(day) == weekday and ordinal.includes(day)
  }
}

pub fn any_on(holidays: [Holiday], day: Day) -> Bool {
  claim result == is_holiday(holidays, day)

  date = calendar.date_of(day)
  holidays.any(holiday => holiday.falls_on(day, date))
}

// A holiday's name, on one of its days.
pub data Observance { day: Day, name: Text }

// Both days are included.
pub fn between(holidays: [Holiday], first: Day, last: Day) -> List<Observance> {
  claim every seen: Observance {
    result.has(seen) == (first <= seen.day <= last and is_named(holidays, seen))
  }

  var found = List<Observance>()
  for day in first..=last {
    invariant every seen: Observance {
      found.has(seen) == (first <= seen.day < day and is_named(holidays, seen))
    }

    date = calendar.date_of(day)
    for i, holiday in holidays {
      invariant every seen: Observance {
        found.has(seen)
          == ((first <= seen.day < day and is_named(holidays, seen))
            or (seen.day == day and is_named(holidays[..i], seen)))
      }

      if holiday.falls_on(day, date) { found.push(Observance { day, name: holiday.name }) }
    }
  }

  found
}

spec fn is_named(holidays: [Holiday], seen: Observance) -> Bool {
  any holiday in holidays { holiday.name == seen.name and is_day_of(holiday, seen.day) }
}
