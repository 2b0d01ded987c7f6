import test_tabs { BrowserTab, css }
import ../calendar { Weekday }
import ../clause { Clause, VehicleKind }
import ../helpers { always, hours, posted_limit, span, two_hours, weekdays }
import ../schedule { Schedule }
import ./driver {
  add_mlk_day, arrive, choose, except_holidays, facts, headline, move_up, open_at, open_signs,
  set_grace, start_daily_ban, step_notes, type_month_day,
}

with test_tabs

test "moving a limit above a ban brings a warning" {
  tab = open_at("2027-01-18", "10:00")
  expect tab.count(css(".set-aside")) == 0
  move_up(tab, 4, places: 2)
  expect tab.texts(css(".set-aside li")) == [
    "Sign 2: 2 hour parking lets this car park during Sign 4: Loading zone, as on Mon, Jan 18, 8:00 AM.",
    "Sign 2: 2 hour parking lets this car park during Sign 3: Street cleaning, as on Tue, Jan 26, 8:00 AM.",
    "If a ban should hold, drag its sign higher.",
  ]
  expect tab.texts(css(".other-kinds")) == [
    "A ban is set aside for motorcycles, trucks, taxis and buses. Choose that kind of vehicle to see which.",
  ]

  // With the limit lifted, nothing outranks the bans.
  tab.click("ZONE A")
  expect tab.count(css(".set-aside")) == 0
}

test "a loading zone above a ban brings a warning that names both signs, for trucks alone" {
  tab = open_at("2027-01-11", "10:00")
  move_up(tab, 3)
  expect tab.count(css(".set-aside")) == 0
  tab.click("Truck")
  tab.type("Arrival time", each("10:00", ""))
  expect tab.texts(css(".set-aside li")).first()
    == "Sign 2: Loading zone lets this truck park during Sign 3: Street cleaning, as on Tue, Jan 12, 8:00 AM."
}

test "a ban that's set aside for another kind of vehicle gets a line, with the ticked permits" {
  tab = open_at("2027-01-11", "10:00")
  expect tab.count(css(".other-kinds")) == 0
  move_up(tab, 3)
  expect tab.texts(css(".other-kinds"))
    == ["A ban is set aside for trucks. Choose that kind of vehicle to see which."]
  tab.click("CONTRACTOR")
  expect tab.count(css(".other-kinds")) == 0
  tab.click("CONTRACTOR")
  tab.click("Truck")
  expect tab.count(css(".set-aside")) == 1 and tab.count(css(".other-kinds")) == 0
}

// These meet when a month begins on a Monday, as in July 2030, and next in September 2031.
const first_monday = Schedule { ..hours([:monday], 2, 4), weeks: :monthly([:first]) }
const last_sunday = Schedule { ..hours([:sunday], 22, 6), weeks: :monthly([:last]) }

test "the line for other kinds looks 366 days from the week that's drawn" {
  free = Clause { rule: :free_parking, schedule: last_sunday, only_for: :taxi }
  ban = Clause { rule: :street_cleaning, schedule: first_monday }
  tab = open_signs([[free], [ban]], "2030-08-26", "12:00")
  expect tab.count(css(".other-kinds")) == 0
  tab.click("Next week")
  tab.type("Arrival time", each("12:00", ""))
  expect tab.has_text(css(".other-kinds"), "A ban is set aside for taxis.")
}

test "the warning about a stay outlasts turning the week" {
  free = Clause { rule: :free_parking, schedule: last_sunday }
  ban = Clause { rule: :street_cleaning, schedule: first_monday }
  tab = open_signs([[free], [ban]], "2030-06-30", "23:00")
  expect facts(tab)[0] == "Mon, Aug 5, 2:00 AM"
  warning = "Sign 1: Free parking lets this car park during Sign 2: Street cleaning, as on Mon, Jul 1, 2:00 AM."
  expect tab.texts(css(".set-aside li")).first() == warning
  tab.click("Show the violation")
  expect tab.texts(css(".set-aside li")).first() == warning

  // Outside the stay, it looks a year ahead of the week.
  arrive(tab, "2030-09-03", "12:00")
  expect tab.has_text(css(".set-aside"), "as on Mon, Sep 1, 2:00 AM.")
}

test "a ban that's set aside during the grace is warned of, whichever week is drawn" {
  once = Schedule { ..always, start: 725, end: 780, dates: span("2027-01-11", "2027-01-11") }
  ban = Clause { rule: :no_parking, schedule: once }
  tab = open_signs([[two_hours], [ban]], "2027-01-11", "10:00")
  tab.click("Next week")
  set_grace(tab, 5)
  expect tab.count(css(".set-aside")) == 0
  set_grace(tab, 10)
  expect tab.texts(css(".set-aside li")).first()
    == "Sign 1: 2 hour parking lets this car park during Sign 2: No parking, as on Mon, Jan 11, 12:05 PM."
}

fn outranked(tab: BrowserTab) -> List<Text> { tab.texts(css(".outranked li")) }

test "a new limit that goes under a longer one brings a warning, until it holds" {
  set_time_limit(120s)
  tab = open_at("2027-01-11", "10:00")
  choose(tab, "Alder Ave & 19th")
  tab.click("Add a sign")
  tab.type("Longest stay", "15 minutes")
  tab.type("From", "09:00")
  tab.click("Save the sign")
  expect facts(tab)[..2] == ["Mon, Jan 11, 2:00 PM", "Sign 3: 4 hour parking"]
  expect outranked(tab) == [
    "Sign 3: 4 hour parking outranks Sign 4: 15 minute parking, as on Mon, Jan 11, 9:00 AM.",
    "If a shorter limit should hold, drag its sign higher.",
  ]
  expect tab.count(css(".set-aside, .other-kinds")) == 0

  if each(true, false) { tab.click("ZONE C") } else { move_up(tab, 4) }
  expect outranked(tab).is_empty() and facts(tab)[0] == "Mon, Jan 11, 10:15 AM"
}

test "a new sign that goes on top for its ban is warned of if its limit is longer" {
  tab = open_signs([[posted_limit(15, Weekday.all, 8, 18)]], "2027-01-11", "10:00")
  start_daily_ban(tab, "02:00", "05:00")
  tab.click("Add a clause")
  second = ".part:nth-child(2)"
  tab.type(css("{second} .menus:first-of-type label:nth-child(2) select"), "4 hours")
  tab.type(css("{second} .menus > label:first-child input[type=time]"), "09:00")
  for day in ["Sat", "Sun"] { tab.click(css("{second} .choice", text: day)) }
  tab.click("Save the sign")
  expect facts(tab)[0] == "Mon, Jan 11, 2:00 PM"
  expect outranked(tab).first()
    == "Sign 1: 4 hour parking outranks Sign 2: 15 minute parking, as on Mon, Jan 11, 9:00 AM."
}

test "neither sample pole has an outranked limit, for any kind of vehicle" {
  set_time_limit(120s)
  tab = open_at("2027-01-11", "10:00")
  choose(tab, each("Market St & 4th", "Alder Ave & 19th"))
  for kind in VehicleKind.all {
    tab.click(kind.label)
    expect outranked(tab).is_empty()
  }
}

test "an outranked limit is looked for in the 366 days from the week that's drawn, and no others" {
  set_time_limit(120s)
  on_one_day = Schedule { ..always, dates: span("2028-01-11", "2028-01-11") }
  short = Clause { rule: :time_limit(15), schedule: on_one_day }
  tab = open_signs([[two_hours], [short]], "2027-01-11", each("10:00", ""))
  expect tab.has_text(css(".outranked"), "as on Tue, Jan 11, 8:00 AM.")
  tab.click("Previous week")
  expect outranked(tab).is_empty()

  // Unlike a ban, it isn't warned of for being in the stay.
  arrive(tab, "2028-01-11", "10:00")
  expect outranked(tab).size == 2
  tab.click("Next week")
  expect outranked(tab).is_empty()
}

test "a limit that's outranked only for another kind of vehicle gets no line" {
  short = Clause { rule: :time_limit(15), schedule: always, only_for: :taxi }
  tab = open_signs([[two_hours], [short]], "2027-01-11", "10:00")
  expect tab.count(css(".alert")) == 0
  tab.click("Taxi")
  expect outranked(tab).size == 2
}

// These are the four warnings of the test below, in their order.
fn four_warnings(ban_date: Str, limit_date: Str) -> List<Text> {
  [
    "A sign mentions holidays, but this pole lists no holidays. Add them under the pole.",
    "Sign 1: 4 hour parking lets this car park during Sign 2: Street cleaning, as on Tue, {ban_date}, 9:00 AM.",
    "If a ban should hold, drag its sign higher.",
    "A ban is set aside for motorcycles, trucks, taxis and buses. Choose that kind of vehicle to see which.",
    "Sign 1: 4 hour parking outranks Sign 3: 30 minute parking, as on Mon, {limit_date}, 12:00 PM.",
    "If a shorter limit should hold, drag its sign higher.",
  ]
}

test "four warnings show in their order, follow the week, and need no arrival" {
  set_time_limit(120s)
  lunch = Schedule { ..hours(weekdays, 12, 14), on_holidays: :except }
  signs: List<List<Clause>> = [
    [posted_limit(240, weekdays, 8, 18)],
    [Clause { rule: :street_cleaning, schedule: hours([:tuesday], 9, 11) }],
    [Clause { rule: :time_limit(30), schedule: lunch }],
  ]

  tab = open_signs(signs, "2027-01-11", "10:00")
  set_grace(tab, 10)
  lines = css("p.warning, .warning li")
  answer = ("Leave before 2:10 PM Mon, Jan 11, the same day", "Sign 1: 4 hour parking")
  expect (headline(tab), facts(tab)[1]) == answer
  expect tab.texts(lines) == four_warnings("Jan 12", "Jan 11")

  tab.click("Next week")
  expect (headline(tab), facts(tab)[1]) == answer
  expect tab.texts(lines) == four_warnings("Jan 19", "Jan 18")

  tab.type("Arrival time", "")
  expect headline(tab).starts_with("When does it arrive?") and facts(tab).is_empty()
  expect tab.texts(lines) == four_warnings("Jan 19", "Jan 18")
}

test "a clock pauses over a holiday, and a warning says when none is listed" {
  set_time_limit(120s)
  tab = open_signs([[posted_limit(120, weekdays, 8, 18)]], "2027-01-15", "17:00")
  expect tab.count(css(".no-holidays")) == 0
  except_holidays(tab, 1)
  expect facts(tab)[0] == "Mon, Jan 18, 9:00 AM"
  expect tab.has_text(css(".no-holidays"), "this pole lists no holidays")
  add_mlk_day(tab)
  expect facts(tab)[0] == "Tue, Jan 19, 9:00 AM" and tab.count(css(".no-holidays")) == 0
  expect step_notes(tab)[..3] == [
    "1 hr counted, which leaves 1 hr.",
    "3 days 14 hr, with no clock running.",
    "1 hr counted, which leaves 0 min.",
  ]

  // In 2027 it's a Sunday, and isn't moved to the Monday.
  tab.click("Add a holiday")
  tab.type("Name", "July 4")
  tab.type("Falls on", "A month and day, each year")
  type_month_day(tab, "Each year on", "July", 4)
  tab.click("Save the holiday")
  arrive(tab, "2027-07-05", "10:00")
  expect facts(tab)[0] == "Mon, Jul 5, 12:00 PM"
  arrive(tab, "2028-07-04", "10:00")
  expect facts(tab)[0] == "Wed, Jul 5, 10:00 AM"
}
