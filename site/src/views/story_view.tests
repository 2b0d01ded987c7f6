import test_tabs { css }
import ../clause { Clause }
import ../helpers { hours, posted_limit, weekdays }
import ./driver { choose, open_at, open_signs, step_notes }

with test_tabs

test "the steps show a limit's clock stopping for the weekend" {
  tab = open_at("2027-01-16", "18:30")
  tab.click("CONTRACTOR")
  expect tab.texts(css(".step time")) == [
    "Sat, Jan 16, 6:30 PM",
    "Sat, Jan 16, 8:00 PM",
    "Mon, Jan 18, 8:00 AM",
    "Mon, Jan 18, 8:30 AM",
  ]
  expect tab.texts(css(".step strong"))[..2] == ["Sign 4: 2 hour parking", "No sign applies"]
  expect tab.texts(css(".step span")) == [
    "1 hr 30 min counted, which leaves 30 min.",
    "1 day 12 hr, with no clock running.",
    "30 min counted, which leaves 0 min.",
    "The 2 hour limit is used up. Permit ZONE A or DISABLED would lift this.",
  ]
}

test "the steps show each clock that counted, and the week shows the clause that rules" {
  sign = [posted_limit(120, weekdays, 8, 18), posted_limit(60, weekdays, 11, 12)]
  tab = open_signs([sign], "2027-01-11", "09:30")
  expect tab.texts(css(".step strong"))
    == ["Sign 1: 2 hour parking", "Sign 1: 1 hour parking", "Sign 1: 2 hour parking"]
  expect step_notes(tab) == [
    "1 hr 30 min counted, which leaves 30 min.",
    "30 min counted, which leaves 30 min of the 1 hour limit and 0 min of the 2 hour limit.",
    "The 2 hour limit is used up. No permit lifts this.",
  ]
  expect tab.attribute(css(".day[data-day=Mon] .block:nth-child(3)"), "aria-label")
    == "11 AM – noon: 1 hour limit (Sign 1: 1 hour parking)"
}

test "a ban on arrival is a single step" {
  tab = open_at("2027-01-11", "07:00")
  expect tab.texts(css(".step span"))
    == ["The curb is reserved for trucks. Permit CONTRACTOR would lift this."]
  tab.type("Arrival time", "17:00")
  expect tab.texts(css(".step span")) == ["The vehicle is banned. No permit lifts this."]
}

test "a permit isn't said to lift a ban if another sign would ban the vehicle anyway" {
  ban = Clause { rule: :no_parking, schedule: hours(weekdays, 8, 18), except_permits: ["ZONE A"] }
  sweeping = Clause { rule: :street_cleaning, schedule: hours([:monday], 9, 11) }
  tab = open_signs([[ban], [sweeping]], "2027-01-11", "09:30")
  expect tab.texts(css(".step strong")) == ["Sign 1: No parking"]
  expect step_notes(tab)
    == ["The vehicle is banned. Permit ZONE A wouldn’t help, because of Sign 2: Street cleaning."]
  tab.type("Arrival time", "11:00")
  expect step_notes(tab) == ["The vehicle is banned. Permit ZONE A would lift this."]
}

test "a long stay is folded in the middle" {
  tab = open_at("2027-03-05", "09:00")
  choose(tab, "Alder Ave & 19th")
  tab.click("Bus")
  tab.click("ZONE C")
  expect tab.count(css(".step")) == 8
  expect tab.texts(css(".step time")).last() == "Thu, Mar 18, 12:00 PM"

  // There are nine mornings in the bus zone, ten gaps round them, and the violation.
  tab.click("Show 12 more steps")
  expect tab.count(css(".step")) == 20
}
