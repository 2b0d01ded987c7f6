// Times and dates as an American sign writes them, whatever the browser's language.
import time
import ./calendar { ClockTime, Day, Minute, clock_time_of, day_of, minutes_a_day }

// "9:00 AM"
pub fn clock(of_day: ClockTime) -> Text {
  hour = (of_day / 60 + 11) % 12 + 1
  "{hour}:{(of_day % 60).zero_pad(2)} {if of_day < 12 * 60 { "AM" } else { "PM" }}"
}

// "9 AM", "9:30 AM" or "noon"
pub fn short_clock(of_day: ClockTime) -> Text {
  if of_day == 0 { return "midnight" }
  if of_day == 12 * 60 { return "noon" }
  clock(of_day).replace(":00", "")
}

// "9 AM – noon"
pub fn hours(start: ClockTime, end: ClockTime) -> Text {
  if start == 0 and end == 0 { "All day" } else { "{short_clock(start)} – {short_clock(end)}" }
}

// "Jan 12"
pub fn month_and_day(day: Day) -> Text {
  found = calendar.date_of(day)
  in_month(found.month, found.day)
}

pub fn in_month(month: time.Month, day: time.Day) -> Text {
  "{time.month_names[month - 1].first_bytes(3)} {day}"
}

// "Jan 12, 2027"
pub fn with_year(given: time.Date) -> Text { "{in_month(given.month, given.day)}, {given.year}" }

// "Tue, Jan 12"
pub fn date(day: Day) -> Text { "{calendar.weekday_of(day).short}, {month_and_day(day)}" }

// "Tue, Jan 12, the next day"
pub fn date_after(earlier: Day, day: Day) -> Text {
  match day - earlier {
    0 => "{date(day)}, the same day"
    1 => "{date(day)}, the next day"
    else => "{date(day)}, {day - earlier} days later"
  }
}

// "Tue, Jan 12, 9:00 AM"
pub fn moment(minute: Minute) -> Text { "{date(day_of(minute))}, {clock(clock_time_of(minute))}" }

// "2 days 1 hr 30 min"
pub fn length(minutes: Int) -> Text {
  (days, hours, rest) = (minutes / minutes_a_day, minutes / 60 % 24, minutes % 60)
  var parts = List<Text>()
  if days > 0 { parts.push(days.with_noun("day", "days")) }
  if hours > 0 { parts.push("{hours} hr") }
  if rest > 0 or parts.is_empty() { parts.push("{rest} min") }
  parts.join(" ")
}

// "2d 1h 30m"
pub fn short_length(minutes: Int) -> Text {
  length(minutes)
    .replace(" days", "d")
    .replace(" day", "d")
    .replace(" hr", "h")
    .replace(" min", "m")
}

expect clock(0) == "12:00 AM" and clock(725) == "12:05 PM" and clock(1439) == "11:59 PM"
expect short_clock(540) == "9 AM" and short_clock(570) == "9:30 AM"
expect moment(-1) == "Wed, Dec 31, 11:59 PM"
expect length(0) == "0 min" and length(120) == "2 hr" and length(1441) == "1 day 1 min"
expect short_length(2970) == "2d 1h 30m" and short_length(1440) == "1d"
