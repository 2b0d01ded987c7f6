// A holiday while it's being entered. It remembers the fields that its kind doesn't use, and may be
// incomplete.
import time
import ./calendar { Ordinal, Weekday }
import ./date_draft { MonthDayDraft, entered_date, of_month_day }
import ./holiday { Holiday, HolidayDate }
import ./problem { Problem }
import ./spelling

pub table HolidayKind | label: Str {
  once                | "One date"
  yearly              | "A month and day, each year"
  floating            | "A weekday of a month, each year"
}

pub data HolidayDraft {
  name: Text = "",
  kind: HolidayKind = :once,
  date: time.Date? = none,
  month_day: MonthDayDraft = MonthDayDraft { month: 1, day: 1 },
  ordinal: Ordinal = :first,
  weekday: Weekday = :monday,
  month: time.Month = 1,
}

// The holiday falls when the fields that are showing say.
spec fn HolidayDraft.shows(self, shown: HolidayDate) -> Bool {
  match shown {
    :once(date) => @kind == :once and @date == date
    :yearly(month_day) => @kind == :yearly and @month_day.shows(month_day)
    :floating(ordinal, weekday, month) =>
      @kind == :floating and @ordinal == ordinal and @weekday == weekday and @month == month
  }
}

// Fails with a Problem if something is still missing.
pub fn HolidayDraft.holiday(self) -> Holiday {
  claim if succeeds { @shows(result.date) }

  name = spelling.holiday_name(@name) else fail Problem.no_name
  date: HolidayDate = match @kind {
    :once => :once(entered_date(@date))
    :yearly => :yearly(@month_day.month_day())
    :floating => :floating(@ordinal, @weekday, @month)
  }

  Holiday { name, date }
}

pub fn HolidayDraft.finished(self) -> Holiday? {
  some(@holiday() catch _ { return none })
}

pub fn HolidayDraft.problem(self) -> Problem? {
  _ = @holiday() catch problem { return problem }
  none
}

pub fn of_holiday(holiday: Holiday) -> HolidayDraft {
  claim result.name == holiday.name and result.shows(holiday.date)

  name = holiday.name
  match holiday.date {
    :once(date) => HolidayDraft { name, kind: :once, date }
    :yearly(month_day) => HolidayDraft { name, kind: :yearly, month_day: of_month_day(month_day) }
    :floating(ordinal, weekday, month) => HolidayDraft {
      name,
      kind: :floating,
      ordinal,
      weekday,
      month,
    }
  }
}
