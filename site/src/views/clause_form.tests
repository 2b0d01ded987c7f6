import test_tabs { css, open_tab }
import ../clause { Clause }
import ../helpers { always }
import ./driver {
  add_holiday_on, add_mlk_day, add_pole, arrive, choose, except_holidays, facts, headline,
  move_to_chromium, open_at, open_signs, start_daily_ban, tags, type_month_day, type_span,
}

with test_tabs

test "permit A isn't taken for CONTRACTOR, which has an A in it" {
  tab = open_at("2027-01-11", "17:00")
  tab.click("Edit sign 1")
  tab.type("Permit names", "A")
  tab.press("enter")
  tab.click("Save the sign")
  tab.click("CONTRACTOR")
  expect facts(tab)[..2] == ["Mon, Jan 11, 5:00 PM", "Sign 1: No stopping"]
  expect tab.texts(css(".street .exceptions"))[0] == "Except with A permit"
}

test "a permit is the one that was typed, whatever it resembles and however it's ended" {
  set_time_limit(120s)

  // These are the start, the middle, the end and all of a name on the pole, and two that are new.
  names: List<Text> = ["ZONE", "TRACT", "D", "DISABLED", "ZONE A1", "R"]
  ending = each("enter", "tab", ",", "a click elsewhere")
  tab = open_tab("/")
  tab.click("Edit sign 1")
  for name in names {
    tab.type("Permit names", name.lower_ascii())
    if ending == "a click elsewhere" { tab.click(css(".editor h2")) } else { tab.press(ending) }
  }

  tab.click("Save the sign")
  expect tab.texts(css(".street .exceptions"))[0] == "Except with {names.join(" or ")} permit"
}

test "a suggested permit is picked by the arrow keys" {
  tab = open_tab("/")
  tab.click("Edit sign 1")
  tab.type("Permit names", "dis")
  for key in ["down", "enter"] { tab.press(key) }
  expect tab.texts(css(".preview .exceptions")) == ["Except with DISABLED permit"]
}

test "entering a permit again, or pressing Enter once more, adds no other" {
  tab = open_tab("/")
  tab.click("Edit sign 1")
  tab.type("Permit names", "A")
  tab.press("enter")
  match each("retype", "reopen", "nothing") {
    "retype" => tab.type("Permit names", "A")
    "reopen" => tab.press("backspace")
    else => {}
  }

  tab.press("enter")
  if tab.is_visible("Save the sign") { tab.click("Save the sign") }
  expect tab.texts(css(".street .exceptions"))[0] == "Except with A permit"
}

test "a permit that's pasted with a no-break space is the same permit" {
  tab = open_at("2027-01-11", "17:00")
  tab.click("Edit sign 1")
  tab.type("Permit names", "Zone\u{a0}A")
  tab.click("Save the sign")
  expect tab.count(css(".permits label")) == 3
  tab.click("ZONE A")
  expect facts(tab)[1] == "Sign 3: Loading zone"
}

test "limits of 25 minutes and of 5 hours are built from the menus" {
  tab = open_at("2027-01-11", "10:00")
  add_pole(tab, "Elm")
  tab.click("Add a sign")
  tab.type("Longest stay", "25 minutes")
  tab.click("Save the sign")
  expect facts(tab) == ["Mon, Jan 11, 10:25 AM", "Sign 1: 25 minute parking", "25 min"]
  tab.click("Edit sign 1")
  tab.type("Longest stay", "5 hours")
  tab.click("Save the sign")
  expect facts(tab) == ["Mon, Jan 11, 3:00 PM", "Sign 1: 5 hour parking", "5 hr"]
}

test "both menus offer every 5 minutes up to an hour, every hour up to 12, and a few more" {
  var expected = List<Text>()
  for minutes in 5..60 by 5 { expected.push("{minutes} minutes") }
  expected.extend(["1 hour", "90 minutes"])
  for hours in 2..=12 { expected.push("{hours} hours") }
  expected.extend(["24 hours", "48 hours", "72 hours"])

  tab = open_tab("/")
  tab.click("Edit sign 4")
  expect tab.texts(css(".menus:first-child label:nth-child(2) option")) == expected
  tab.type("Rule", "Loading or reserved zone")
  expected.insert(0, "no limit")
  expect tab.texts(css(".menus:first-child label:nth-child(3) option")) == expected
}

test "a link's limit that the menu doesn't offer is listed first, and is kept" {
  tab = open_signs([[Clause { rule: :time_limit(7), schedule: always }]], "2027-01-11", "10:00")
  expect headline(tab) == "Leave before 10:07 AM Mon, Jan 11, the same day"
  tab.click("Edit sign 1")
  expect tab.value("Longest stay") == "7"
  expect tab.texts(css(".menus:first-child label:nth-child(2) option"))[..2]
    == ["7 minutes", "5 minutes"]
  tab.click("Save the sign")
  expect not tab.is_visible("Save the sign")
  expect headline(tab) == "Leave before 10:07 AM Mon, Jan 11, the same day"
}

test "a temporary ban holds on its dates" {
  set_time_limit(120s)
  tab = open_at("2027-01-19", "19:00")
  start_daily_ban(tab, "07:00", "17:00")
  type_span(tab, "2027-01-20", "2027-01-21")
  tab.click("Save the sign")
  expect tab.texts(css(".street .legend > *"))[..4]
    == ["No parking", "7 AM – 5 PM", "Every day", "Jan 20 to Jan 21, 2027"]
  for permit in ["ZONE A", "CONTRACTOR"] { tab.click(permit) }
  expect facts(tab) == ["Wed, Jan 20, 7:00 AM", "Sign 1: No parking", "12 hr"]
  expect tab.texts(css("[data-day=Thu] .tone-banned b")) == ["1", "2"]
  expect tab.texts(css("[data-day=Fri] .tone-banned b")) == ["2"]
  arrive(tab, "2027-01-21", "10:00")
  expect facts(tab) == ["Thu, Jan 21, 10:00 AM", "Sign 1: No parking", "Thu, Jan 21, 6:00 PM"]
  arrive(tab, "2027-01-22", "10:00")
  expect facts(tab) == ["Fri, Jan 22, 4:00 PM", "Sign 2: No stopping", "6 hr"]
  expect tags(tab)[0] == "Sign 1 · Expired"
}

test "dates that are missing, impossible or backward can't be saved, and the editor says why" {
  set_time_limit(120s)
  tab = open_at("2027-01-19", "19:00")
  start_daily_ban(tab, "07:00", "17:00")
  type_span(tab, "2027-01-20", "2027-01-19")
  expect tab.is_visible("The last date is before the first.") and tab.is_disabled("Save the sign")
  tab.type("Last date", "")
  expect tab.is_visible("A date is missing, or doesn’t exist.") and tab.is_disabled("Save the sign")
  tab.type("Dates", "A season each year")
  type_month_day(tab, "Season ends", "April", 31)
  expect tab.is_visible("That month doesn’t have that day.") and tab.is_disabled("Save the sign")
  tab.type("Dates", "All year")
  expect not tab.is_disabled("Save the sign")
}

test "a last date that's retyped as February 30 isn't saved as the one before" {
  set_time_limit(120s)
  tab = open_at("2027-01-11", "10:00")
  move_to_chromium(tab)
  tab.click("Edit sign 1")
  tab.type("Dates", "From one date to another")
  tab.type("Last date", "2027-01-30")
  tab.type("First date", "2027-01-20")
  expect not tab.is_disabled("Save the sign")
  tab.press_in("Last date", "2")
  expect tab.is_visible("A date is missing, or doesn’t exist.") and tab.is_disabled("Save the sign")
}

test "a winter night goes by the day on which it begins, and the season may end on February 29" {
  set_time_limit(120s)
  tab = open_at("2027-04-01", "05:00")
  add_pole(tab, "Elm")
  start_daily_ban(tab, "23:00", "06:00")
  tab.type("Dates", "A season each year")
  type_month_day(tab, "Season begins", "December", 1)
  type_month_day(tab, "Season ends", "March", 31)
  tab.click("Save the sign")
  expect tab.is_visible("Dec 1 to Mar 31 each year")
  expect facts(tab) == ["Thu, Apr 1, 5:00 AM", "Sign 1: No parking", "Thu, Apr 1, 6:00 AM"]
  arrive(tab, "2027-04-01", "06:00")
  expect facts(tab) == ["Wed, Dec 1, 11:00 PM", "Sign 1: No parking", "244 days 17 hr"]
  arrive(tab, "2027-12-01", "02:00")
  expect facts(tab) == ["Wed, Dec 1, 11:00 PM", "Sign 1: No parking", "21 hr"]

  tab.click("Edit sign 1")
  type_month_day(tab, "Season ends", "February", 29)
  tab.click("Save the sign")
  arrive(tab, "2027-02-28", "12:00")
  expect facts(tab) == ["Sun, Feb 28, 11:00 PM", "Sign 1: No parking", "11 hr"]
  arrive(tab, "2028-02-29", "12:00")
  expect facts(tab) == ["Tue, Feb 29, 11:00 PM", "Sign 1: No parking", "11 hr"]
  arrive(tab, "2027-03-01", "12:00")
  expect facts(tab)[0] == "Wed, Dec 1, 11:00 PM"
}

test "a sign is off on a holiday once it excepts them" {
  set_time_limit(120s)
  tab = open_at("2027-01-18", "10:00")
  add_mlk_day(tab)
  expect facts(tab)[..2] == ["Mon, Jan 18, 12:00 PM", "Sign 4: 2 hour parking"]
  except_holidays(tab, 4)
  expect facts(tab)[..2] == ["Mon, Jan 18, 4:00 PM", "Sign 1: No stopping"]
  expect tab.is_visible("Mon–Sat, except holidays")
    and tags(tab)[3] == "Sign 4 · Inactive on arrival"
  except_holidays(tab, 1)
  expect facts(tab) == ["Tue, Jan 19, 6:00 AM", "Sign 3: Loading zone", "20 hr", "MLK Day (Jan 18)"]
  expect tab.texts(css("[data-day=Mon] .holiday")) == ["MLK Day"]
  expect tab.texts(css("[data-day=Mon] .block b")) == ["3"]
  arrive(tab, "2028-01-17", "10:00")
  expect facts(tab)[0] == "Tue, Jan 18, 6:00 AM"
}

test "a night that began before the holiday still holds, and one that begins on it is off" {
  set_time_limit(120s)
  tab = open_at("2027-01-18", "02:00")
  choose(tab, "Alder Ave & 19th")
  add_mlk_day(tab)
  tab.click("Edit sign 3")
  tab.type(css(".part:nth-child(2) .on-holidays select"), "Except holidays")
  tab.click("Save the sign")
  expect facts(tab)[..3]
    == ["Mon, Jan 18, 2:00 AM", "Sign 3: Permit parking only", "Mon, Jan 18, 5:00 AM"]
  tab.type("Arrival time", "19:00")
  expect facts(tab)[..2] == ["Tue, Jan 19, 7:00 AM", "Sign 2: Bus zone"]
}

test "a cleaning that falls on a holiday is skipped, and not made up" {
  set_time_limit(120s)
  tab = open_at("2027-01-11", "10:00")
  add_holiday_on(tab, "Parade", "2027-01-26")
  except_holidays(tab, 2)
  expect tab.texts(css(".dates")) == ["Jan 12, Feb 9, Feb 23…"]
  arrive(tab, "2027-01-26", "09:30")
  expect facts(tab)[..2] == ["Tue, Jan 26, 11:30 AM", "Sign 4: 2 hour parking"]
}

test "a ban for holidays alone needs no weekday" {
  set_time_limit(120s)
  tab = open_at("2027-01-11", "10:00")
  add_pole(tab, "Elm")
  tab.click("Add a sign")
  tab.type("Rule", "No parking")
  for day in ["Mon", "Tue", "Wed", "Thu", "Fri"] { tab.click(day) }
  expect tab.is_disabled("Save the sign")
  tab.type("On holidays", "And holidays")
  tab.click("Save the sign")
  expect tab.texts(css(".street .legend > *")) == ["No parking", "9 AM – 6 PM", "Holidays"]
  expect tab.count(css(".no-holidays")) == 1
  add_mlk_day(tab)
  expect facts(tab)[..2] == ["Mon, Jan 18, 9:00 AM", "Sign 1: No parking"]
}
