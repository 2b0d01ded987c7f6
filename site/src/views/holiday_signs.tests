// Signs that mention holidays, from the editor to the answer.
import test_tabs { css }
import ../helpers { parade, posted_limit, weekdays }
import ./driver {
  add_holiday_on, add_mlk_day, add_pole, arrive, choose, except_holidays, facts, holidays, open_at,
  open_with_holidays, open_signs, step_notes, tags, type_month_day,
}

with test_tabs

test "a sign is off on a holiday once it excepts them" {
  set_time_limit(120s)
  tab = open_at("2027-01-18", "10:00")
  add_mlk_day(tab)
  expect facts(tab)[..2] == ["Mon, Jan 18, 12:00 PM", "Sign 4: 2 hour parking"]
  except_holidays(tab, 4)
  expect facts(tab)[..2] == ["Mon, Jan 18, 4:00 PM", "Sign 1: No stopping"]
  expect tab.is_visible("Mon–Sat, except holidays")
    and tags(tab)[3] == "Sign 4 · Inactive on arrival"
  except_holidays(tab, 1)
  expect facts(tab) == ["Tue, Jan 19, 6:00 AM", "Sign 3: Loading zone", "20 hr", "MLK Day (Jan 18)"]
  expect tab.texts(css("[data-day=Mon] .holiday")) == ["MLK Day"]
  expect tab.texts(css("[data-day=Mon] .block b")) == ["3"]
  arrive(tab, "2028-01-17", "10:00")
  expect facts(tab)[0] == "Tue, Jan 18, 6:00 AM"
}

test "a clock pauses over a holiday, and a warning says when none is listed" {
  set_time_limit(120s)
  tab = open_signs([[posted_limit(120, weekdays, 8, 18)]], "2027-01-15", "17:00")
  expect tab.count(css(".no-holidays")) == 0
  except_holidays(tab, 1)
  expect facts(tab)[0] == "Mon, Jan 18, 9:00 AM"
  expect tab.has_text(css(".no-holidays"), "this pole lists no holidays")
  add_mlk_day(tab)
  expect facts(tab)[0] == "Tue, Jan 19, 9:00 AM" and tab.count(css(".no-holidays")) == 0
  expect step_notes(tab)[..3] == [
    "1 hr counted, which leaves 1 hr.",
    "3 days 14 hr, with no clock running.",
    "1 hr counted, which leaves 0 min.",
  ]

  // In 2027 it's a Sunday, and isn't moved to the Monday.
  tab.click("Add a holiday")
  tab.type("Name", "July 4")
  tab.type("Falls on", "A month and day, each year")
  type_month_day(tab, "Each year on", "July", 4)
  tab.click("Save the holiday")
  arrive(tab, "2027-07-05", "10:00")
  expect facts(tab)[0] == "Mon, Jul 5, 12:00 PM"
  arrive(tab, "2028-07-04", "10:00")
  expect facts(tab)[0] == "Wed, Jul 5, 10:00 AM"
}

test "a night that began before the holiday still holds, and one that begins on it is off" {
  set_time_limit(120s)
  tab = open_at("2027-01-18", "02:00")
  choose(tab, "Alder Ave & 19th")
  add_mlk_day(tab)
  tab.click("Edit sign 3")
  tab.type(css(".part:nth-child(2) .on-holidays select"), "Except holidays")
  tab.click("Save the sign")
  expect facts(tab)[..3]
    == ["Mon, Jan 18, 2:00 AM", "Sign 3: Permit parking only", "Mon, Jan 18, 5:00 AM"]
  tab.type("Arrival time", "19:00")
  expect facts(tab)[..2] == ["Tue, Jan 19, 7:00 AM", "Sign 2: Bus zone"]
}

test "a cleaning that falls on a holiday is skipped, and not made up" {
  set_time_limit(120s)
  tab = open_at("2027-01-11", "10:00")
  add_holiday_on(tab, "Parade", "2027-01-26")
  except_holidays(tab, 2)
  expect tab.texts(css(".dates")) == ["Jan 12, Feb 9, Feb 23…"]
  arrive(tab, "2027-01-26", "09:30")
  expect facts(tab)[..2] == ["Tue, Jan 26, 11:30 AM", "Sign 4: 2 hour parking"]
}

test "a new pole starts with its own copy of the open pole's holidays" {
  set_time_limit(120s)
  tab = open_with_holidays([parade], "2027-01-25", "12:00")
  add_pole(tab, "Elm")
  expect holidays(tab) == ["Parade"]
  tab.click("Add a sign")
  tab.type("Rule", "No parking")
  for day in ["Mon", "Tue", "Wed", "Thu", "Fri", "Sun"] { tab.click(day) }
  tab.type("From", "10:00")
  tab.type("Until", "16:00")
  tab.type("On holidays", "And holidays")
  tab.click("Save the sign")
  expect tab.is_visible("Sundays, and holidays") and facts(tab)[0] == "Tue, Jan 26, 10:00 AM"
  tab.click("Remove Parade")
  expect facts(tab)[0] == "Sun, Jan 31, 10:00 AM"
  choose(tab, "Market St & 4th")
  expect holidays(tab) == ["Parade"]
}

test "a ban for holidays alone needs no weekday" {
  set_time_limit(120s)
  tab = open_at("2027-01-11", "10:00")
  add_pole(tab, "Elm")
  tab.click("Add a sign")
  tab.type("Rule", "No parking")
  for day in ["Mon", "Tue", "Wed", "Thu", "Fri"] { tab.click(day) }
  expect tab.is_disabled("Save the sign")
  tab.type("On holidays", "And holidays")
  tab.click("Save the sign")
  expect tab.texts(css(".street .legend > *")) == ["No parking", "9 AM – 6 PM", "Holidays"]
  expect tab.count(css(".no-holidays")) == 1
  add_mlk_day(tab)
  expect facts(tab)[..2] == ["Mon, Jan 18, 9:00 AM", "Sign 1: No parking"]
}
