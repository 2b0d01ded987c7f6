// Days and minutes, as a clock beside the pole shows them. There are no time zones here.
import time

pub const minutes_a_day = 1440

// The page looks a year ahead, by when every week and season has come round.
pub const horizon_days = 366

// The calendar repeats exactly every 400 years.
pub const days_in_400_years = 146_097

// Both are counted from the start of January 1, 1970.
pub type Day = Int
pub type Minute = Int

// Minutes since midnight.
pub type ClockTime = Int where 0 <= it < minutes_a_day

pub table Weekday | short: Str | long: Str {
  monday          | "Mon"      | "Monday"
  tuesday         | "Tue"      | "Tuesday"
  wednesday       | "Wed"      | "Wednesday"
  thursday        | "Thu"      | "Thursday"
  friday          | "Fri"      | "Friday"
  saturday        | "Sat"      | "Saturday"
  sunday          | "Sun"      | "Sunday"
}

pub fn day_of(minute: Minute) -> Day { minute.floor_div(minutes_a_day) }

pub fn clock_time_of(minute: Minute) -> ClockTime { minute.floor_mod(minutes_a_day) }

pub fn start_of(day: Day) -> Minute { day * minutes_a_day }

// Day 0 was a Thursday.
fn days_since_monday(day: Day) -> Int { (day + 3).floor_mod(7) }

pub fn weekday_of(day: Day) -> Weekday { Weekday.all[days_since_monday(day)] }

pub fn monday_of(day: Day) -> Day { day - days_since_monday(day) }

// Weeks run from Monday. The count doesn't start over at New Year, when a year of 53 weeks would
// put two odd ones side by side.
pub fn is_in_odd_week(day: Day) -> Bool { (day + 3).floor_mod(14) >= 7 }

pub data CalendarDate { year: Int, month: time.Month, day: time.Day }

// Unlike a time.Date, this exists for any day, so a stay can run past the last date in a field.
pub fn date_of(day: Day) -> CalendarDate {
  date = time.Date.from_day_number(day.floor_mod(days_in_400_years))
  year = date.year + 400 * day.floor_div(days_in_400_years)
  CalendarDate { year, month: date.month, day: date.day }
}

// Which of a month's Tuesdays, for instance.
pub table Ordinal | label: Str {
  first           | "1st"
  second          | "2nd"
  third           | "3rd"
  fourth          | "4th"
  last            | "last"
}

pub fn Ordinal.includes(self, day: Day) -> Bool {
  date = date_of(day)
  if self == :last {
    return date.day + 7 > time.days_in_month(date.year, date.month)
  }

  (date.day - 1) / 7 == Int(self)
}

// One known day, and how each day follows the one before, settle the whole calendar. An i32 reaches
// five million years each way.
pub proof fn weeks_follow_on(day: i32) {
  spec next = Int(day) + 1
  claim weekday_of(0) == :thursday and not is_in_odd_week(0)
  claim Int(weekday_of(next)) == (Int(weekday_of(day)) + 1) % 7
  claim (is_in_odd_week(next) != is_in_odd_week(day)) == (weekday_of(next) == :monday)
}

pub proof fn dates_follow_on(day: i32) {
  spec next = Int(day) + 1
  claim date_of(0) == CalendarDate { year: 1970, month: 1, day: 1 }
  claim is_day_after(date_of(next), date_of(day))
}

spec fn is_day_after(next: CalendarDate, date: CalendarDate) -> Bool {
  if date.day < time.month_length(date.year, date.month) {
    next.year == date.year and next.month == date.month and next.day == date.day + 1
  } else if date.month < 12 {
    next.year == date.year and next.month == date.month + 1 and next.day == 1
  } else {
    next.year == date.year + 1 and next.month == 1 and next.day == 1
  }
}

// These three convert for the page's date and time fields.
pub fn field_date(minute: Minute) -> time.Date? {
  time.Date.from_day_number(try time.DayNumber.of(day_of(minute)))
}

pub fn field_time(minute: Minute) -> time.TimeOfDay {
  time.TimeOfDay.from_ms_since_midnight(clock_time_of(minute) * 60_000)
}

pub fn from_field_time(of_day: time.TimeOfDay) -> ClockTime { of_day.hour * 60 + of_day.minute }
