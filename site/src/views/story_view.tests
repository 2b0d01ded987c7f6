import test_tabs { BrowserTab, css, open_blank_tab }
import ../clause { Clause }
import ../helpers { always, hours, posted_limit, weekdays }
import ../link
import ../pole { Pole }
import ./driver { arrive, choose, headline, open_at, open_signs, set_grace, step_notes }

with test_tabs

test "the steps show a limit's clock stopping for the weekend" {
  tab = open_at("2027-01-16", "18:30")
  tab.click("CONTRACTOR")
  expect tab.texts(css(".step time")) == [
    "Sat, Jan 16, 6:30 PM",
    "Sat, Jan 16, 8:00 PM",
    "Mon, Jan 18, 8:00 AM",
    "Mon, Jan 18, 8:30 AM",
  ]
  expect tab.texts(css(".step strong"))[..2] == ["Sign 4: 2 hour parking", "No sign applies"]
  expect tab.texts(css(".step span")) == [
    "1 hr 30 min counted, which leaves 30 min.",
    "1 day 12 hr, with no clock running.",
    "30 min counted, which leaves 0 min.",
    "The 2 hour limit is used up. Permit ZONE A or DISABLED would lift this.",
  ]
}

test "the steps show each clock that counted, and the week shows the clause that rules" {
  sign = [posted_limit(120, weekdays, 8, 18), posted_limit(60, weekdays, 11, 12)]
  tab = open_signs([sign], "2027-01-11", "09:30")
  expect tab.texts(css(".step strong"))
    == ["Sign 1: 2 hour parking", "Sign 1: 1 hour parking", "Sign 1: 2 hour parking"]
  expect step_notes(tab) == [
    "1 hr 30 min counted, which leaves 30 min.",
    "30 min counted, which leaves 30 min of the 1 hour limit and 0 min of the 2 hour limit.",
    "The 2 hour limit is used up. No permit lifts this.",
  ]
  expect tab.attribute(css(".day[data-day=Mon] .block:nth-child(3)"), "aria-label")
    == "11 AM – noon: 1 hour limit (Sign 1: 1 hour parking)"
}

test "a ban on arrival is a single step" {
  tab = open_at("2027-01-11", "07:00")
  expect tab.texts(css(".step span"))
    == ["The curb is reserved for trucks. Permit CONTRACTOR would lift this."]
  tab.type("Arrival time", "17:00")
  expect tab.texts(css(".step span")) == ["The vehicle is banned. No permit lifts this."]
}

test "a permit isn't said to lift a ban if another sign would ban the vehicle anyway" {
  ban = Clause { rule: :no_parking, schedule: hours(weekdays, 8, 18), except_permits: ["ZONE A"] }
  sweeping = Clause { rule: :street_cleaning, schedule: hours([:monday], 9, 11) }
  tab = open_signs([[ban], [sweeping]], "2027-01-11", "09:30")
  expect tab.texts(css(".step strong")) == ["Sign 1: No parking"]
  expect step_notes(tab)
    == ["The vehicle is banned. Permit ZONE A wouldn’t help, because of Sign 2: Street cleaning."]
  tab.type("Arrival time", "11:00")
  expect step_notes(tab) == ["The vehicle is banned. Permit ZONE A would lift this."]
}

test "a stay through a change of the clocks says so" {
  tab = open_blank_tab()
  tab.set_time_zone("America/Chicago")
  tab.visit("/")
  arrive(tab, "2027-03-13", "21:00")
  expect tab.has_text(css(".story"), "The clocks change")
  arrive(tab, "2027-03-20", "21:00")
  expect not tab.has_text(css(".story"), "The clocks change")
}

test "a change of the clocks during the grace is warned of" {
  var pole = Pole("Elm")
  pole.add_sign([Clause { rule: :time_limit(60), schedule: always }])
  tab = open_blank_tab()
  tab.set_time_zone("America/Chicago")
  tab.visit("/#{link.encode(pole)}")
  arrive(tab, each("2027-03-14", "2027-11-07"), "00:50")
  set_grace(tab, 5)
  expect not tab.has_text(css(".story"), "The clocks change")
  set_grace(tab, 15)
  expect tab.has_text(css(".story"), "The clocks change")
}

// At two hours a week, this pole's limit lasts 36 weeks.
fn open_slow_pole(zone: Str) -> BrowserTab {
  var pole = Pole("Elm")
  pole.add_sign([Clause { rule: :time_limit(72 * 60), schedule: hours([:sunday], 8, 10) }])
  tab = open_blank_tab()
  tab.set_time_zone(zone)
  tab.visit("/#{link.encode(pole)}")
  tab
}

test "a stay in which the clocks change and change back says so too" {
  tab = open_slow_pole("America/Chicago")
  arrive(tab, "2027-03-10", "12:00")
  expect tab.texts(css(".step time")).last() == "Sun, Nov 21, 8:00 AM"
  expect tab.has_text(css(".story"), "The clocks change")
}

test "a stay of 36 weeks is warned of in any month, just where the clocks change" {
  set_time_limit(120s)
  zone = each("America/Chicago", "Australia/Sydney", "America/Phoenix")
  tab = open_slow_pole(zone)
  for month in 1..=12 {
    arrive(tab, "2027-{month.zero_pad(2)}-10", "12:00")
    expect tab.has_text(css(".story"), "The clocks change") == (zone != "America/Phoenix")
  }
}

test "a long stay is folded in the middle" {
  tab = open_at("2027-03-05", "09:00")
  choose(tab, "Alder Ave & 19th")
  tab.click("Bus")
  tab.click("ZONE C")
  expect tab.count(css(".step")) == 8
  expect tab.texts(css(".step time")).last() == "Thu, Mar 18, 12:00 PM"

  // There are nine mornings in the bus zone, ten gaps round them, and the violation.
  tab.click("Show 12 more steps")
  expect tab.count(css(".step")) == 20
}

fn open_two_hours(zone: Str) -> BrowserTab {
  var pole = Pole("Elm")
  pole.add_sign([Clause { rule: :time_limit(120), schedule: always }])
  tab = open_blank_tab()
  tab.set_time_zone(zone)
  tab.visit("/#{link.encode(pole)}")
  tab
}

test "a stay past the last date there is doesn't change the clocks" {
  tab = open_at("9999-12-31", "23:59")
  expect headline(tab) == "Leave before 10:00 AM Sat, Jan 1, the next day"
  expect not tab.has_text(css(".story"), "The clocks change")
}

test "a stay through the hour that's repeated goes by the clock face, and says so" {
  tab = open_two_hours("America/Los_Angeles")
  arrive(tab, "2027-11-07", "00:30")
  expect headline(tab) == "Leave before 2:30 AM Sun, Nov 7, the same day"
  expect tab.has_text(css(".story"), "The clocks change")
}

test "at either end of the dates, a stay is warned of just where the clocks change" {
  set_time_limit(120s)
  (zone, has_summer_time) = each(
    ("UTC", false),
    ("Asia/Tokyo", false),
    ("America/Chicago", true),
    ("Australia/Sydney", true),
  )
  short = open_two_hours(zone)
  for (date, time) in [("1000-01-01", "00:00"), ("9999-12-31", "21:00"), ("9999-12-31", "23:59")] {
    arrive(short, date, time)
    expect not short.has_text(css(".story"), "The clocks change")
  }

  long = open_slow_pole(zone)
  arrive(long, "9999-12-31", "23:59")
  expect long.has_text(css(".story"), "The clocks change") == has_summer_time
}
