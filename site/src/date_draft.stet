// Dates while they're being entered, for a clause or a holiday. One that's missing or doesn't exist
// fails with a Problem.
import time
import ./dates { MonthDay }
import ./problem { Problem }

pub data MonthDayDraft { month: time.Month, day: time.Day }

pub spec fn MonthDayDraft.shows(self, shown: MonthDay) -> Bool {
  @month == shown.month and @day == shown.day
}

pub fn MonthDayDraft.month_day(self) -> MonthDay {
  dates.month_day(@month, @day) else fail Problem.no_such_day
}

pub fn of_month_day(shown: MonthDay) -> MonthDayDraft {
  MonthDayDraft { month: shown.month, day: shown.day }
}

// A field is none for February 30 too. It has no year 0, so only a damaged link can give that.
pub fn entered_date(field: time.Date?) -> time.Date {
  date = field else fail Problem.no_date
  if date.year == 0 { fail Problem.no_date }
  date
}
