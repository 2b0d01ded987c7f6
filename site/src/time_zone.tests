import test_tabs { BrowserTab, css }
import ./calendar { Weekday }
import ./clause { Clause }
import ./helpers { posted_limit }
import ./views/driver { Device, arrive, headline, open_at, open_signs, set_grace }

with test_tabs

const one_hour = posted_limit(60, Weekday.all, 0, 0)
const two_hours = posted_limit(120, Weekday.all, 0, 0)

// At two hours a week, this limit lasts 36 weeks.
const slow_limit = posted_limit(72 * 60, [:sunday], 8, 10)

fn open_in(time_zone: Str, limit: Clause, date: Str, time: Str) -> BrowserTab {
  open_signs([[limit]], date, time, device: Device { time_zone })
}

fn is_warned(tab: BrowserTab) -> Bool { tab.has_text(css(".story"), "The clocks change") }

test "a stay through a change of the clocks says so" {
  tab = open_at("2027-03-13", "21:00", device: Device { time_zone: "America/Chicago" })
  expect is_warned(tab)
  arrive(tab, "2027-03-20", "21:00")
  expect not is_warned(tab)
}

test "a change of the clocks during the grace is warned of" {
  tab = open_in("America/Chicago", one_hour, each("2027-03-14", "2027-11-07"), "00:50")
  set_grace(tab, 5)
  expect not is_warned(tab)
  set_grace(tab, 15)
  expect is_warned(tab)
}

test "a stay in which the clocks change and change back says so too" {
  tab = open_in("America/Chicago", slow_limit, "2027-03-10", "12:00")
  expect tab.texts(css(".step time")).last() == "Sun, Nov 21, 8:00 AM"
  expect is_warned(tab)
}

test "a stay of 36 weeks is warned of in any month, just where the clocks change" {
  set_time_limit(120s)
  zone = each("America/Chicago", "Australia/Sydney", "America/Phoenix")
  tab = open_in(zone, slow_limit, "2027-01-10", "12:00")
  for month in 1..=12 {
    arrive(tab, "2027-{month.zero_pad(2)}-10", "12:00")
    expect is_warned(tab) == (zone != "America/Phoenix")
  }
}

test "a stay past the last date there is doesn't change the clocks" {
  tab = open_at("9999-12-31", "23:59")
  expect headline(tab) == "Leave before 10:00 AM Sat, Jan 1, the next day"
  expect not is_warned(tab)
}

test "a stay through the hour that's repeated goes by the clock face, and says so" {
  tab = open_in("America/Los_Angeles", two_hours, "2027-11-07", "00:30")
  expect headline(tab) == "Leave before 2:30 AM Sun, Nov 7, the same day"
  expect is_warned(tab)
}

test "at either end of the dates, a stay is warned of just where the clocks change" {
  set_time_limit(120s)
  (zone, has_summer_time) = each(
    ("UTC", false),
    ("Asia/Tokyo", false),
    ("America/Chicago", true),
    ("Australia/Sydney", true),
  )
  short = open_in(zone, two_hours, "1000-01-01", "00:00")
  expect not is_warned(short)
  for time in ["21:00", "23:59"] {
    arrive(short, "9999-12-31", time)
    expect not is_warned(short)
  }

  expect is_warned(open_in(zone, slow_limit, "9999-12-31", "23:59")) == has_summer_time
}
