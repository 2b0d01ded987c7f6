import test_tabs { BrowserTab, css, open_blank_tab }
import ./clause { Clause }
import ./helpers { always, hours }
import ./link
import ./pole { Pole }
import ./views/driver { arrive, headline, open_at, set_grace }

with test_tabs

fn open_two_hours(zone: Str) -> BrowserTab {
  var pole = Pole("Elm")
  pole.add_sign([Clause { rule: :time_limit(120), schedule: always }])
  tab = open_blank_tab()
  tab.set_time_zone(zone)
  tab.visit("/#{link.encode(pole)}")
  tab
}

// At two hours a week, this pole's limit lasts 36 weeks.
fn open_slow_pole(zone: Str) -> BrowserTab {
  var pole = Pole("Elm")
  pole.add_sign([Clause { rule: :time_limit(72 * 60), schedule: hours([:sunday], 8, 10) }])
  tab = open_blank_tab()
  tab.set_time_zone(zone)
  tab.visit("/#{link.encode(pole)}")
  tab
}

test "a stay through a change of the clocks says so" {
  tab = open_blank_tab()
  tab.set_time_zone("America/Chicago")
  tab.visit("/")
  arrive(tab, "2027-03-13", "21:00")
  expect tab.has_text(css(".story"), "The clocks change")
  arrive(tab, "2027-03-20", "21:00")
  expect not tab.has_text(css(".story"), "The clocks change")
}

test "a change of the clocks during the grace is warned of" {
  var pole = Pole("Elm")
  pole.add_sign([Clause { rule: :time_limit(60), schedule: always }])
  tab = open_blank_tab()
  tab.set_time_zone("America/Chicago")
  tab.visit("/#{link.encode(pole)}")
  arrive(tab, each("2027-03-14", "2027-11-07"), "00:50")
  set_grace(tab, 5)
  expect not tab.has_text(css(".story"), "The clocks change")
  set_grace(tab, 15)
  expect tab.has_text(css(".story"), "The clocks change")
}

test "a stay in which the clocks change and change back says so too" {
  tab = open_slow_pole("America/Chicago")
  arrive(tab, "2027-03-10", "12:00")
  expect tab.texts(css(".step time")).last() == "Sun, Nov 21, 8:00 AM"
  expect tab.has_text(css(".story"), "The clocks change")
}

test "a stay of 36 weeks is warned of in any month, just where the clocks change" {
  set_time_limit(120s)
  zone = each("America/Chicago", "Australia/Sydney", "America/Phoenix")
  tab = open_slow_pole(zone)
  for month in 1..=12 {
    arrive(tab, "2027-{month.zero_pad(2)}-10", "12:00")
    expect tab.has_text(css(".story"), "The clocks change") == (zone != "America/Phoenix")
  }
}

test "a stay past the last date there is doesn't change the clocks" {
  tab = open_at("9999-12-31", "23:59")
  expect headline(tab) == "Leave before 10:00 AM Sat, Jan 1, the next day"
  expect not tab.has_text(css(".story"), "The clocks change")
}

test "a stay through the hour that's repeated goes by the clock face, and says so" {
  tab = open_two_hours("America/Los_Angeles")
  arrive(tab, "2027-11-07", "00:30")
  expect headline(tab) == "Leave before 2:30 AM Sun, Nov 7, the same day"
  expect tab.has_text(css(".story"), "The clocks change")
}

test "at either end of the dates, a stay is warned of just where the clocks change" {
  set_time_limit(120s)
  (zone, has_summer_time) = each(
    ("UTC", false),
    ("Asia/Tokyo", false),
    ("America/Chicago", true),
    ("Australia/Sydney", true),
  )
  short = open_two_hours(zone)
  for (date, time) in [("1000-01-01", "00:00"), ("9999-12-31", "21:00"), ("9999-12-31", "23:59")] {
    arrive(short, date, time)
    expect not short.has_text(css(".story"), "The clocks change")
  }

  long = open_slow_pole(zone)
  arrive(long, "9999-12-31", "23:59")
  expect long.has_text(css(".story"), "The clocks change") == has_summer_time
}
