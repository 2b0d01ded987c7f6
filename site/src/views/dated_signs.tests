// Seasonal and temporary signs, from the editor to the answer.
import test_tabs { css }
import ../clause { Clause }
import ../helpers { always, span, two_hours }
import ../schedule { Schedule }
import ./driver {
  add_pole, arrive, facts, headline, lengths, move_to_chromium, open_at, open_signs,
  start_daily_ban, tags, type_month_day, type_span,
}

with test_tabs

test "a temporary ban holds on its dates" {
  set_time_limit(120s)
  tab = open_at("2027-01-19", "19:00")
  start_daily_ban(tab, "07:00", "17:00")
  type_span(tab, "2027-01-20", "2027-01-21")
  tab.click("Save the sign")
  expect tab.texts(css(".street .legend > *"))[..4]
    == ["No parking", "7 AM – 5 PM", "Every day", "Jan 20 to Jan 21, 2027"]
  for permit in ["ZONE A", "CONTRACTOR"] { tab.click(permit) }
  expect facts(tab) == ["Wed, Jan 20, 7:00 AM", "Sign 1: No parking", "12 hr"]
  expect tab.texts(css("[data-day=Thu] .tone-banned b")) == ["1", "2"]
  expect tab.texts(css("[data-day=Fri] .tone-banned b")) == ["2"]
  arrive(tab, "2027-01-21", "10:00")
  expect facts(tab) == ["Thu, Jan 21, 10:00 AM", "Sign 1: No parking", "Thu, Jan 21, 6:00 PM"]
  arrive(tab, "2027-01-22", "10:00")
  expect facts(tab) == ["Fri, Jan 22, 4:00 PM", "Sign 2: No stopping", "6 hr"]
  expect tags(tab)[0] == "Sign 1 · Expired"
}

test "dates that are missing, impossible or backward can't be saved, and the editor says why" {
  set_time_limit(120s)
  tab = open_at("2027-01-19", "19:00")
  start_daily_ban(tab, "07:00", "17:00")
  type_span(tab, "2027-01-20", "2027-01-19")
  expect tab.is_visible("The last date is before the first.") and tab.is_disabled("Save the sign")
  tab.type("Last date", "")
  expect tab.is_visible("A date is missing, or doesn’t exist.") and tab.is_disabled("Save the sign")
  tab.type("Dates", "A season each year")
  type_month_day(tab, "Season ends", "April", 31)
  expect tab.is_visible("That month doesn’t have that day.") and tab.is_disabled("Save the sign")
  tab.type("Dates", "All year")
  expect not tab.is_disabled("Save the sign")
}

test "a winter night goes by the day on which it begins, and the season may end on February 29" {
  set_time_limit(120s)
  tab = open_at("2027-04-01", "05:00")
  add_pole(tab, "Elm")
  start_daily_ban(tab, "23:00", "06:00")
  tab.type("Dates", "A season each year")
  type_month_day(tab, "Season begins", "December", 1)
  type_month_day(tab, "Season ends", "March", 31)
  tab.click("Save the sign")
  expect tab.is_visible("Dec 1 to Mar 31 each year")
  expect facts(tab) == ["Thu, Apr 1, 5:00 AM", "Sign 1: No parking", "Thu, Apr 1, 6:00 AM"]
  arrive(tab, "2027-04-01", "06:00")
  expect facts(tab) == ["Wed, Dec 1, 11:00 PM", "Sign 1: No parking", "244 days 17 hr"]
  arrive(tab, "2027-12-01", "02:00")
  expect facts(tab) == ["Wed, Dec 1, 11:00 PM", "Sign 1: No parking", "21 hr"]

  tab.click("Edit sign 1")
  type_month_day(tab, "Season ends", "February", 29)
  tab.click("Save the sign")
  arrive(tab, "2027-02-28", "12:00")
  expect facts(tab) == ["Sun, Feb 28, 11:00 PM", "Sign 1: No parking", "11 hr"]
  arrive(tab, "2028-02-29", "12:00")
  expect facts(tab) == ["Tue, Feb 29, 11:00 PM", "Sign 1: No parking", "11 hr"]
  arrive(tab, "2027-03-01", "12:00")
  expect facts(tab)[0] == "Wed, Dec 1, 11:00 PM"
}

test "a sign expires when its last night ends, and one that's far ahead still isn't no limit" {
  set_time_limit(120s)
  tab = open_at("2027-01-22", "05:59")
  add_pole(tab, "Elm")
  start_daily_ban(tab, "22:00", "06:00")
  type_span(tab, "2027-01-20", "2027-01-21")
  tab.click("Save the sign")
  expect headline(tab).contains("Can’t park") and tags(tab) == ["Sign 1 · Rules on arrival"]
  tab.type("Arrival time", "06:00")
  expect headline(tab).contains("No limit") and tags(tab) == ["Sign 1 · Expired"]
  expect lengths(tab) == List.filled(5, "no limit")

  tab.click("Edit sign 1")
  type_span(tab, "2028-06-01", "2028-06-02")
  tab.click("Save the sign")
  expect headline(tab).contains("A year") and tags(tab) == ["Sign 1 · Inactive on arrival"]
  expect lengths(tab) == List.filled(5, "a year")
}

test "Expired comes before any other tag, but only once every clause has expired" {
  over = Clause {
    rule: :no_parking,
    schedule: Schedule { ..always, dates: span("2027-01-04", "2027-01-10") },
  }

  signs: List<List<Clause>> = [
    [Clause { ..over, only_for: :bus }],
    [Clause { ..over, except_permits: ["ZONE A"] }],
    [over, two_hours],
  ]

  tab = open_signs(signs, "2027-01-11", "07:00")
  tab.click("ZONE A")
  expect tags(tab) == ["Sign 1 · Expired", "Sign 2 · Expired", "Sign 3 · Inactive on arrival"]
  expect headline(tab).contains("No limit")
}

test "a last date that's retyped as February 30 isn't saved as the one before" {
  set_time_limit(120s)
  tab = open_at("2027-01-11", "10:00")
  move_to_chromium(tab)
  tab.click("Edit sign 1")
  tab.type("Dates", "From one date to another")
  tab.type("Last date", "2027-01-30")
  tab.type("First date", "2027-01-20")
  expect not tab.is_disabled("Save the sign")
  tab.press_in("Last date", "2")
  expect tab.is_visible("A date is missing, or doesn’t exist.") and tab.is_disabled("Save the sign")
}
