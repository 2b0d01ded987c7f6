import test_tabs { BrowserTab, css }
import ../clause { Clause }
import ../helpers { always, hours, mlk_day, parade, posted_limit, weekdays }
import ../schedule { Schedule }
import ./driver {
  add_floating_holiday, add_holiday_on, arrive, facts, headline, lengths, open_at, open_signs,
  open_with_holidays, set_grace, step_notes, style, tags,
}

with test_tabs

test "a car gets two hours, unless rush hour comes first" {
  tab = open_at("2027-01-11", "10:07")
  expect headline(tab) == "Leave before 12:07 PM Mon, Jan 11, the same day"
  expect facts(tab) == ["Mon, Jan 11, 12:07 PM", "Sign 4: 2 hour parking", "2 hr"]
  tab.type("Arrival time", "15:15")
  expect facts(tab) == ["Mon, Jan 11, 4:00 PM", "Sign 1: No stopping", "45 min"]
}

test "a permit lifts the sign that names it, for as long as it's ticked" {
  tab = open_at("2027-01-11", "18:00")
  expect facts(tab) == ["Tue, Jan 12, 6:00 AM", "Sign 3: Loading zone", "12 hr"]
  tab.click("ZONE A")
  expect facts(tab)[1] == "Sign 3: Loading zone"
  tab.click("CONTRACTOR")
  expect headline(tab) == "Leave before 8:00 AM Tue, Jan 12, the next day"
  expect facts(tab)[1] == "Sign 2: Street cleaning"
  tab.click("CONTRACTOR")
  expect facts(tab)[1] == "Sign 3: Loading zone"
}

test "a banned car is told when it could come back" {
  tab = open_at("2027-01-12", "07:00")
  expect headline(tab).contains("Can’t park")
  expect facts(tab) == ["Tue, Jan 12, 7:00 AM", "Sign 3: Loading zone", "Tue, Jan 12, 11:00 AM"]
  tab.click("Tue, Jan 12, 11:00 AM")
  expect tab.value("Arrival time") == "11:00" and facts(tab)[0] == "Tue, Jan 12, 1:00 PM"
}

test "a permit can let a banned car come back sooner" {
  tab = open_at("2027-01-11", "03:00")
  tab.click("Edit sign 1")
  tab.type("From", "02:00")
  tab.type("Until", "07:00")
  tab.click("Save the sign")
  expect facts(tab)[2] == "Mon, Jan 11, 9:00 AM"
  tab.click("CONTRACTOR")
  expect facts(tab)[2] == "Mon, Jan 11, 7:00 AM"
}

test "a limit that outlasts the search isn't called no limit" {
  // An hour a week uses up 72 hours in 72 weeks.
  slow = Clause { ..posted_limit(72 * 60, [:sunday], 8, 9), except_permits: ["A"] }
  tab = open_signs([[slow]], "2027-03-01", "09:00")
  expect headline(tab) == "May stay A year That’s as far ahead as this page looks."
  expect lengths(tab)[0] == "a year"
  tab.click("A")
  expect headline(tab) == "May stay No limit No sign makes this vehicle move."
  expect lengths(tab)[0] == "no limit"
}

const workday_limit = posted_limit(120, weekdays, 8, 18)
const lunch_limit = posted_limit(60, weekdays, 11, 12)

test "a limit goes on counting while a shorter one on its sign rules" {
  tab = open_signs([[workday_limit, lunch_limit]], "2027-01-11", "10:00")
  expect facts(tab) == ["Mon, Jan 11, 12:00 PM", "Sign 1: 2 hour parking", "2 hr"]
  expect step_notes(tab).last() == "The 2 hour limit is used up. No permit lifts this."
  tab.type("Arrival time", "09:30")
  expect facts(tab) == ["Mon, Jan 11, 11:30 AM", "Sign 1: 2 hour parking", "2 hr"]
  expect step_notes(tab).last() == "The 2 hour limit is used up. No permit lifts this."
}

test "a limit pauses while a shorter one on a higher sign rules" {
  tab = open_signs([[lunch_limit], [workday_limit]], "2027-01-11", "10:00")
  expect facts(tab) == ["Mon, Jan 11, 1:00 PM", "Sign 2: 2 hour parking", "3 hr"]
}

test "limits of one length on one sign share a clock" {
  tab = open_signs([[workday_limit, posted_limit(120, [:saturday], 8, 13)]], "2027-01-15", "17:00")
  expect facts(tab) == ["Sat, Jan 16, 9:00 AM", "Sign 1: 2 hour parking", "16 hr"]
}

test "a limit of another length on that sign has its own clock" {
  tab = open_signs([[workday_limit, posted_limit(60, [:saturday], 8, 13)]], "2027-01-15", "17:30")
  expect facts(tab) == ["Sat, Jan 16, 9:00 AM", "Sign 1: 1 hour parking", "15 hr 30 min"]
}

test "the answer names each holiday from the arrival's date to the violation's" {
  set_time_limit(120s)
  tab = open_with_holidays([parade, mlk_day], "2027-01-17", "10:00")
  expect facts(tab) == ["Mon, Jan 18, 6:00 AM", "Sign 3: Loading zone", "20 hr", "MLK Day (Jan 18)"]
  arrive(tab, "2027-01-18", "07:00")
  expect headline(tab).contains("Can’t park") and facts(tab)[3..] == ["MLK Day (Jan 18)"]
  arrive(tab, "2027-01-19", "00:00")
  expect facts(tab).size == 3

  tab.click("Remove sign 1")
  for permit in ["ZONE A", "CONTRACTOR"] { tab.click(permit) }
  arrive(tab, "2027-01-18", "23:59")
  expect facts(tab)[0] == "Tue, Jan 26, 8:00 AM"
  expect facts(tab)[3..] == ["MLK Day (Jan 18), Parade (Jan 26)"]
}

test "a truck gets the loading zone and then two hours, and its permit shortens that" {
  tab = open_at("2027-01-11", "08:30")
  tab.click("Truck")
  expect headline(tab) == "Leave before 11:00 AM Mon, Jan 11, the same day"
  expect facts(tab) == ["Mon, Jan 11, 11:00 AM", "Sign 4: 2 hour parking", "2 hr 30 min"]
  expect tab.texts(css(".step strong"))
    == ["Sign 3: Loading zone", "Sign 4: 2 hour parking", "Sign 4: 2 hour parking"]
  expect step_notes(tab) == [
    "30 min counted, which leaves 0 min.",
    "2 hr counted, which leaves 0 min.",
    "The 2 hour limit is used up. Permit ZONE A or DISABLED would lift this.",
  ]
  expect lengths(tab) == ["banned", "banned", "2h 30m", "banned", "banned"]

  tab.click("CONTRACTOR")
  expect headline(tab) == "Leave before 10:30 AM Mon, Jan 11, the same day"
  expect lengths(tab) == List.filled(5, "2h")
}

test "a ban that never ends has no opening and no grace, and with its permit there's no limit" {
  ban = Clause { rule: :no_parking, schedule: always, except_permits: ["CITY"] }
  tab = open_signs([[ban]], "2027-01-11", "10:00")
  set_grace(tab, 15)
  expect headline(tab).contains("Can’t park")
  expect tab.texts(css(".verdict dt")) == ["First violation", "Responsible", "May park from"]
  expect facts(tab)[2] == "No time in the next 366 days"
  expect tab.count(css(".verdict button")) == 0 and tab.count(css(".stay")) == 0

  tab.click("CITY")
  expect headline(tab) == "May stay No limit No sign makes this vehicle move."
  expect lengths(tab) == List.filled(5, "no limit")
  expect tab.count(css(".day:has(.stay)")) == 7
}

test "a limit pauses over a long weekend, and its grace follows" {
  set_time_limit(120s)
  schedule = Schedule { ..hours(weekdays, 8, 18), on_holidays: :except }
  tab = open_signs([[Clause { rule: :time_limit(120), schedule }]], "2027-05-28", "17:00")
  set_grace(tab, 5)
  add_floating_holiday(tab, "Memorial Day", "last", "Monday", "May")
  expect headline(tab) == "Leave before 9:05 AM Tue, Jun 1, 4 days later"
  expect facts(tab) == [
    "Tue, Jun 1, 9:00 AM",
    "Sign 1: 2 hour parking",
    "3 days 16 hr 5 min",
    "5 min",
    "Memorial Day (May 31)",
  ]
  expect lengths(tab) == List.filled(5, "3d 16h 5m")

  arrive(tab, "2027-05-21", "17:00")
  expect headline(tab) == "Leave before 9:05 AM Mon, May 24, 3 days later"
  expect facts(tab)[3..] == ["5 min"]
}

const one_hour = Clause { rule: :time_limit(60), schedule: always }

fn open_with_grace(minutes: Int, date: Str, time: Str) -> BrowserTab {
  tab = open_at(date, time)
  set_grace(tab, minutes)
  tab
}

test "grace puts off the departure, and leaves the violation, the steps and the tags alone" {
  tab = open_with_grace(10, "2027-01-11", "10:00")
  expect headline(tab) == "Leave before 12:10 PM Mon, Jan 11, the same day"
  expect tab.texts(css(".verdict dt")) == ["First violation", "Responsible", "May stay", "Grace"]
  expect facts(tab) == ["Mon, Jan 11, 12:00 PM", "Sign 4: 2 hour parking", "2 hr 10 min", "10 min"]
  expect lengths(tab) == ["2h 10m", "2h 10m", "2h 10m", "2h 10m", "2h 10m"]
  expect style(tab, ".stay.with-grace").contains("width: 9.027")
  shown = (tab.texts(css(".step")), tags(tab), style(tab, ".violation"))

  set_grace(tab, 0)
  expect headline(tab) == "Leave before 12:00 PM Mon, Jan 11, the same day"
  expect facts(tab) == ["Mon, Jan 11, 12:00 PM", "Sign 4: 2 hour parking", "2 hr"]
  expect style(tab, ".stay:not(.with-grace)").contains("width: 8.333")
  expect (tab.texts(css(".step")), tags(tab), style(tab, ".violation")) == shown
}

test "a zone's limit gets grace, and a vehicle that it bans gets none" {
  tab = open_with_grace(5, "2027-01-11", "06:15")
  expect lengths(tab) == ["banned", "banned", "35m", "banned", "banned"]
  expect headline(tab).contains("Can’t park") and facts(tab).size == 3
  tab.click("Truck")
  expect headline(tab) == "Leave before 6:50 AM Mon, Jan 11, the same day"
  expect facts(tab) == ["Mon, Jan 11, 6:45 AM", "Sign 3: Loading zone", "35 min", "5 min"]
  expect lengths(tab) == ["banned", "banned", "35m", "banned", "banned"]
}

test "grace runs past the limit's hours, and follows a limit that's broken as they begin" {
  tab = open_with_grace(10, "2027-01-16", "17:55")
  expect headline(tab) == "Leave before 8:05 PM Sat, Jan 16, the same day"
  expect facts(tab)[0] == "Sat, Jan 16, 7:55 PM"
  tab.click("CONTRACTOR")
  tab.type("Arrival time", "18:00")
  expect headline(tab) == "Leave before 8:10 AM Mon, Jan 18, 2 days later"
  expect facts(tab)
    == ["Mon, Jan 18, 8:00 AM", "Sign 4: 2 hour parking", "1 day 14 hr 10 min", "10 min"]
}

test "grace runs past midnight, and the violation's mark stays behind" {
  tab = open_signs([[one_hour]], "2027-01-11", "22:50")
  mark = style(tab, "[data-day=Mon] .violation")
  set_grace(tab, 15)
  expect headline(tab) == "Leave before 12:05 AM Tue, Jan 12, the next day"
  expect facts(tab) == ["Mon, Jan 11, 11:50 PM", "Sign 1: 1 hour parking", "1 hr 15 min", "15 min"]
  expect style(tab, "[data-day=Tue] .stay").starts_with("left: 0%; width: 0.347")
  expect mark.starts_with("left: 99.30") and style(tab, "[data-day=Mon] .violation") == mark
  expect tab.count(css(".stay")) == 2 and tab.count(css(".violation")) == 1
}

test "the answer's holidays still end on the violation's date" {
  tab = open_signs([[one_hour]], "2027-01-11", "22:50")
  set_grace(tab, 15)
  add_holiday_on(tab, "Fair", "2027-01-12")
  expect facts(tab)[3..] == ["15 min"]
  tab.type("Arrival time", "23:00")
  expect facts(tab)[3..] == ["15 min", "Fair (Jan 12)"]
}

test "grace stops where a ban begins, and none is given on a ban" {
  tab = open_with_grace(10, "2027-01-11", "13:55")
  expect headline(tab) == "Leave before 4:00 PM Mon, Jan 11, the same day"
  expect facts(tab) == ["Mon, Jan 11, 3:55 PM", "Sign 4: 2 hour parking", "2 hr 5 min", "5 min"]
  expect lengths(tab) == ["2h 5m", "2h 5m", "2h 5m", "2h 5m", "2h 5m"]
  tab.type("Arrival time", "14:00")
  expect headline(tab) == "Leave before 4:00 PM Mon, Jan 11, the same day"
  expect facts(tab) == ["Mon, Jan 11, 4:00 PM", "Sign 1: No stopping", "2 hr"]
}

test "each kind of vehicle's grace stops at its own bans" {
  trucks_out = Clause { rule: :no_parking, schedule: hours([:monday], 12, 13), only_for: :truck }
  tab = open_signs([[trucks_out], [one_hour]], "2027-01-11", "10:55")
  set_grace(tab, 15)
  expect lengths(tab) == ["1h 15m", "1h 15m", "1h 5m", "1h 15m", "1h 15m"]
}
