// What the page answers at a pole that gives grace.
import test_tabs { BrowserTab, css }
import ../clause { Clause }
import ../helpers { always, hours }
import ./driver {
  add_holiday_on, add_pole, arrive, choose, facts, headline, lengths, open_at, open_signs,
  set_grace, style, tags,
}

with test_tabs

const one_hour = Clause { rule: :time_limit(60), schedule: always }

fn open_with_grace(minutes: Int, date: Str, time: Str) -> BrowserTab {
  tab = open_at(date, time)
  set_grace(tab, minutes)
  tab
}

test "grace puts off the departure, and leaves the violation, the steps and the tags alone" {
  tab = open_with_grace(10, "2027-01-11", "10:00")
  expect headline(tab) == "Leave before 12:10 PM Mon, Jan 11, the same day"
  expect tab.texts(css(".verdict dt")) == ["First violation", "Responsible", "May stay", "Grace"]
  expect facts(tab) == ["Mon, Jan 11, 12:00 PM", "Sign 4: 2 hour parking", "2 hr 10 min", "10 min"]
  expect lengths(tab) == ["2h 10m", "2h 10m", "2h 10m", "2h 10m", "2h 10m"]
  expect style(tab, ".stay.with-grace").contains("width: 9.027")
  shown = (tab.texts(css(".step")), tags(tab), style(tab, ".violation"))

  set_grace(tab, 0)
  expect headline(tab) == "Leave before 12:00 PM Mon, Jan 11, the same day"
  expect facts(tab) == ["Mon, Jan 11, 12:00 PM", "Sign 4: 2 hour parking", "2 hr"]
  expect style(tab, ".stay:not(.with-grace)").contains("width: 8.333")
  expect (tab.texts(css(".step")), tags(tab), style(tab, ".violation")) == shown
}

test "a zone's limit gets grace, and a vehicle that it bans gets none" {
  tab = open_with_grace(5, "2027-01-11", "06:15")
  expect lengths(tab) == ["banned", "banned", "35m", "banned", "banned"]
  expect headline(tab).contains("Can’t park") and facts(tab).size == 3
  tab.click("Truck")
  expect headline(tab) == "Leave before 6:50 AM Mon, Jan 11, the same day"
  expect facts(tab) == ["Mon, Jan 11, 6:45 AM", "Sign 3: Loading zone", "35 min", "5 min"]
  expect lengths(tab) == ["banned", "banned", "35m", "banned", "banned"]
}

test "grace runs past the limit's hours, and follows a limit that's broken as they begin" {
  tab = open_with_grace(10, "2027-01-16", "17:55")
  expect headline(tab) == "Leave before 8:05 PM Sat, Jan 16, the same day"
  expect facts(tab)[0] == "Sat, Jan 16, 7:55 PM"
  tab.click("CONTRACTOR")
  tab.type("Arrival time", "18:00")
  expect headline(tab) == "Leave before 8:10 AM Mon, Jan 18, 2 days later"
  expect facts(tab)
    == ["Mon, Jan 18, 8:00 AM", "Sign 4: 2 hour parking", "1 day 14 hr 10 min", "10 min"]
}

test "grace runs past midnight, and the violation's mark stays behind" {
  tab = open_signs([[one_hour]], "2027-01-11", "22:50")
  mark = style(tab, "[data-day=Mon] .violation")
  set_grace(tab, 15)
  expect headline(tab) == "Leave before 12:05 AM Tue, Jan 12, the next day"
  expect facts(tab) == ["Mon, Jan 11, 11:50 PM", "Sign 1: 1 hour parking", "1 hr 15 min", "15 min"]
  expect style(tab, "[data-day=Tue] .stay").starts_with("left: 0%; width: 0.347")
  expect mark.starts_with("left: 99.30") and style(tab, "[data-day=Mon] .violation") == mark
  expect tab.count(css(".stay")) == 2 and tab.count(css(".violation")) == 1
}

test "the answer's holidays still end on the violation's date" {
  tab = open_signs([[one_hour]], "2027-01-11", "22:50")
  set_grace(tab, 15)
  add_holiday_on(tab, "Fair", "2027-01-12")
  expect facts(tab)[3..] == ["15 min"]
  tab.type("Arrival time", "23:00")
  expect facts(tab)[3..] == ["15 min", "Fair (Jan 12)"]
}

test "grace stops where a ban begins, and none is given on a ban" {
  tab = open_with_grace(10, "2027-01-11", "13:55")
  expect headline(tab) == "Leave before 4:00 PM Mon, Jan 11, the same day"
  expect facts(tab) == ["Mon, Jan 11, 3:55 PM", "Sign 4: 2 hour parking", "2 hr 5 min", "5 min"]
  expect lengths(tab) == ["2h 5m", "2h 5m", "2h 5m", "2h 5m", "2h 5m"]
  tab.type("Arrival time", "14:00")
  expect headline(tab) == "Leave before 4:00 PM Mon, Jan 11, the same day"
  expect facts(tab) == ["Mon, Jan 11, 4:00 PM", "Sign 1: No stopping", "2 hr"]
}

test "each kind of vehicle's grace stops at its own bans" {
  trucks_out = Clause { rule: :no_parking, schedule: hours([:monday], 12, 13), only_for: :truck }
  tab = open_signs([[trucks_out], [one_hour]], "2027-01-11", "10:55")
  set_grace(tab, 15)
  expect lengths(tab) == ["1h 15m", "1h 15m", "1h 5m", "1h 15m", "1h 15m"]
}

test "each pole's own grace outlasts a reload, and one Undo takes it back" {
  set_time_limit(120s)
  tab = open_with_grace(10, "2027-01-11", "10:00")
  tab.reload()
  expect tab.value("Grace") == "10"
  choose(tab, "Alder Ave & 19th")
  arrive(tab, "2027-01-11", "10:00")
  expect headline(tab) == "Leave before 2:00 PM Mon, Jan 11, the same day"
  set_grace(tab, 15)
  expect headline(tab) == "Leave before 2:15 PM Mon, Jan 11, the same day"
  tab.click("Undo")
  expect headline(tab) == "Leave before 2:00 PM Mon, Jan 11, the same day"

  choose(tab, "Market St & 4th")
  add_pole(tab, "Elm St")
  expect tab.value("Grace") == "10"
  expect headline(tab).contains("No limit") and facts(tab) == ["None in the next 366 days"]
}
