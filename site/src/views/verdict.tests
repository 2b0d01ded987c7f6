import test_tabs { css, open_blank_tab, wait }
import ../clause { Clause }
import ../helpers { always, hours, mlk_day, parade, posted_limit, weekdays }
import ../schedule { Schedule }
import ./driver {
  add_floating_holiday, arrive, facts, headline, lengths, open_at, open_signs, open_with_holidays,
  set_grace, step_notes,
}

with test_tabs

test "a car gets two hours, unless rush hour comes first" {
  tab = open_at("2027-01-11", "10:07")
  expect headline(tab) == "Leave before 12:07 PM Mon, Jan 11, the same day"
  expect facts(tab) == ["Mon, Jan 11, 12:07 PM", "Sign 4: 2 hour parking", "2 hr"]
  tab.type("Arrival time", "15:15")
  expect facts(tab) == ["Mon, Jan 11, 4:00 PM", "Sign 1: No stopping", "45 min"]
}

test "a permit lifts the sign that names it, for as long as it's ticked" {
  tab = open_at("2027-01-11", "18:00")
  expect facts(tab) == ["Tue, Jan 12, 6:00 AM", "Sign 3: Loading zone", "12 hr"]
  tab.click("ZONE A")
  expect facts(tab)[1] == "Sign 3: Loading zone"
  tab.click("CONTRACTOR")
  expect headline(tab) == "Leave before 8:00 AM Tue, Jan 12, the next day"
  expect facts(tab)[1] == "Sign 2: Street cleaning"
  tab.click("CONTRACTOR")
  expect facts(tab)[1] == "Sign 3: Loading zone"
}

test "a banned car is told when it could come back" {
  tab = open_at("2027-01-12", "07:00")
  expect headline(tab).contains("Can’t park")
  expect facts(tab) == ["Tue, Jan 12, 7:00 AM", "Sign 3: Loading zone", "Tue, Jan 12, 11:00 AM"]
  tab.click("Tue, Jan 12, 11:00 AM")
  expect tab.value("Arrival time") == "11:00" and facts(tab)[0] == "Tue, Jan 12, 1:00 PM"
}

test "a permit can let a banned car come back sooner" {
  tab = open_at("2027-01-11", "03:00")
  tab.click("Edit sign 1")
  tab.type("From", "02:00")
  tab.type("Until", "07:00")
  tab.click("Save the sign")
  expect facts(tab)[2] == "Mon, Jan 11, 9:00 AM"
  tab.click("CONTRACTOR")
  expect facts(tab)[2] == "Mon, Jan 11, 7:00 AM"
}

test "each kind of vehicle shows its own stay" {
  tab = open_at("2027-01-11", "07:00")
  expect lengths(tab) == ["banned", "banned", "30m", "banned", "banned"]
  tab.click("Truck")
  expect facts(tab) == ["Mon, Jan 11, 7:30 AM", "Sign 3: Loading zone", "30 min"]
  tab.click("CONTRACTOR")
  expect lengths(tab) == ["3h", "3h", "3h", "3h", "3h"]
}

test "a blank field gets a question, and no stale answer" {
  tab = open_at("2027-01-11", "10:00")
  tab.type(each("Arrival date", "Arrival time"), "")
  expect headline(tab).contains("Enter a date and a time.") and facts(tab).is_empty()
  arrive(tab, "2027-01-16", "19:00")
  expect headline(tab) == "Leave before 6:00 AM Mon, Jan 18, 2 days later"
}

test "the arrival starts at the device's own time, and Now catches up with it" {
  // A test's clock starts at 9:00 UTC on March 1, 2027.
  tab = open_blank_tab()
  tab.set_time_zone("Pacific/Honolulu")
  tab.visit("/")
  expect (tab.value("Arrival date"), tab.value("Arrival time")) == ("2027-02-28", "23:00")
  wait(90m)
  tab.click("Now")
  expect (tab.value("Arrival date"), tab.value("Arrival time")) == ("2027-03-01", "00:30")
}

test "a stay can run past the last date there is" {
  tab = open_at("9999-12-31", "21:00")
  expect facts(tab)[0] == "Sat, Jan 1, 10:00 AM"
}

test "a limit that outlasts the search isn't called no limit" {
  // An hour a week uses up 72 hours in 72 weeks.
  slow = Clause { ..posted_limit(72 * 60, [:sunday], 8, 9), except_permits: ["A"] }
  tab = open_signs([[slow]], "2027-03-01", "09:00")
  expect headline(tab) == "May stay A year That’s as far ahead as this page looks."
  expect lengths(tab)[0] == "a year"
  tab.click("A")
  expect headline(tab) == "May stay No limit No sign makes this vehicle move."
  expect lengths(tab)[0] == "no limit"
}

const workday_limit = posted_limit(120, weekdays, 8, 18)
const lunch_limit = posted_limit(60, weekdays, 11, 12)

test "a limit goes on counting while a shorter one on its sign rules" {
  tab = open_signs([[workday_limit, lunch_limit]], "2027-01-11", "10:00")
  expect facts(tab) == ["Mon, Jan 11, 12:00 PM", "Sign 1: 2 hour parking", "2 hr"]
  expect step_notes(tab).last() == "The 2 hour limit is used up. No permit lifts this."
  tab.type("Arrival time", "09:30")
  expect facts(tab) == ["Mon, Jan 11, 11:30 AM", "Sign 1: 2 hour parking", "2 hr"]
  expect step_notes(tab).last() == "The 2 hour limit is used up. No permit lifts this."
}

test "a limit pauses while a shorter one on a higher sign rules" {
  tab = open_signs([[lunch_limit], [workday_limit]], "2027-01-11", "10:00")
  expect facts(tab) == ["Mon, Jan 11, 1:00 PM", "Sign 2: 2 hour parking", "3 hr"]
}

test "limits of one length on one sign share a clock" {
  tab = open_signs([[workday_limit, posted_limit(120, [:saturday], 8, 13)]], "2027-01-15", "17:00")
  expect facts(tab) == ["Sat, Jan 16, 9:00 AM", "Sign 1: 2 hour parking", "16 hr"]
}

test "a limit of another length on that sign has its own clock" {
  tab = open_signs([[workday_limit, posted_limit(60, [:saturday], 8, 13)]], "2027-01-15", "17:30")
  expect facts(tab) == ["Sat, Jan 16, 9:00 AM", "Sign 1: 1 hour parking", "15 hr 30 min"]
}

test "the answer names each holiday from the arrival's date to the violation's" {
  set_time_limit(120s)
  tab = open_with_holidays([parade, mlk_day], "2027-01-17", "10:00")
  expect facts(tab) == ["Mon, Jan 18, 6:00 AM", "Sign 3: Loading zone", "20 hr", "MLK Day (Jan 18)"]
  arrive(tab, "2027-01-18", "07:00")
  expect headline(tab).contains("Can’t park") and facts(tab)[3..] == ["MLK Day (Jan 18)"]
  arrive(tab, "2027-01-19", "00:00")
  expect facts(tab).size == 3

  tab.click("Remove sign 1")
  for permit in ["ZONE A", "CONTRACTOR"] { tab.click(permit) }
  arrive(tab, "2027-01-18", "23:59")
  expect facts(tab)[0] == "Tue, Jan 26, 8:00 AM"
  expect facts(tab)[3..] == ["MLK Day (Jan 18), Parade (Jan 26)"]
}

test "a truck gets the loading zone and then two hours, and its permit shortens that" {
  tab = open_at("2027-01-11", "08:30")
  tab.click("Truck")
  expect headline(tab) == "Leave before 11:00 AM Mon, Jan 11, the same day"
  expect facts(tab) == ["Mon, Jan 11, 11:00 AM", "Sign 4: 2 hour parking", "2 hr 30 min"]
  expect tab.texts(css(".step strong"))
    == ["Sign 3: Loading zone", "Sign 4: 2 hour parking", "Sign 4: 2 hour parking"]
  expect step_notes(tab) == [
    "30 min counted, which leaves 0 min.",
    "2 hr counted, which leaves 0 min.",
    "The 2 hour limit is used up. Permit ZONE A or DISABLED would lift this.",
  ]
  expect lengths(tab) == ["banned", "banned", "2h 30m", "banned", "banned"]

  tab.click("CONTRACTOR")
  expect headline(tab) == "Leave before 10:30 AM Mon, Jan 11, the same day"
  expect lengths(tab) == List.filled(5, "2h")
}

test "a ban that never ends has no opening and no grace, and with its permit there's no limit" {
  ban = Clause { rule: :no_parking, schedule: always, except_permits: ["CITY"] }
  tab = open_signs([[ban]], "2027-01-11", "10:00")
  set_grace(tab, 15)
  expect headline(tab).contains("Can’t park")
  expect tab.texts(css(".verdict dt")) == ["First violation", "Responsible", "May park from"]
  expect facts(tab)[2] == "No time in the next 366 days"
  expect tab.count(css(".verdict button")) == 0 and tab.count(css(".stay")) == 0

  tab.click("CITY")
  expect headline(tab) == "May stay No limit No sign makes this vehicle move."
  expect lengths(tab) == List.filled(5, "no limit")
  expect tab.count(css(".day:has(.stay)")) == 7
}

test "a limit pauses over a long weekend, and its grace follows" {
  set_time_limit(120s)
  schedule = Schedule { ..hours(weekdays, 8, 18), on_holidays: :except }
  tab = open_signs([[Clause { rule: :time_limit(120), schedule }]], "2027-05-28", "17:00")
  set_grace(tab, 5)
  add_floating_holiday(tab, "Memorial Day", "last", "Monday", "May")
  expect headline(tab) == "Leave before 9:05 AM Tue, Jun 1, 4 days later"
  expect facts(tab) == [
    "Tue, Jun 1, 9:00 AM",
    "Sign 1: 2 hour parking",
    "3 days 16 hr 5 min",
    "5 min",
    "Memorial Day (May 31)",
  ]
  expect lengths(tab) == List.filled(5, "3d 16h 5m")

  arrive(tab, "2027-05-21", "17:00")
  expect headline(tab) == "Leave before 9:05 AM Mon, May 24, 3 days later"
  expect facts(tab)[3..] == ["5 min"]
}
