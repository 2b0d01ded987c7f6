import test_tabs { css, open_tab }
import ../clause { Clause }
import ../helpers { always, span, two_hours }
import ../schedule { Schedule }
import ./driver {
  add_pole, choose, facts, headline, lengths, move_up, open_at, open_signs, start_daily_ban, tags,
  titles, type_span,
}

with test_tabs

test "a first visit shows the downtown pole" {
  tab = open_tab("/")
  expect tab.texts(css(".street .legend > *")) == [
    "No stopping", "4 PM – 6 PM", "Mon–Fri",
    "Street cleaning", "8 AM – 11 AM", "Alternate Tuesdays",
    "Loading zone", "trucks only, 30 minute limit", "6 AM – 9 AM", "Mon–Fri",
    "2 hour parking", "8 AM – 8 PM", "Mon–Sat",
  ]
  expect tab.texts(css(".symbol b, .symbol i")) == ["2", "hour"]
  expect tab.texts(css(".street .exceptions"))
    == ["Except with CONTRACTOR permit", "Except with ZONE A or DISABLED permit"]
}

test "each sign says what it's doing, and the responsible one is marked" {
  tab = open_at("2027-01-12", "08:30")
  tab.click("ZONE A")
  expect tab.texts(css(".tag")) == [
    "Sign 1 · Inactive on arrival",
    "Sign 2 · Rules on arrival",
    "Sign 3 · Outranked on arrival",
    "Sign 4 · Lifted by permit",
  ]
  expect tab.texts(css(".responsible strong")) == ["Street cleaning"]
}

test "moving a sign up gives it precedence" {
  tab = open_at("2027-01-12", "08:00")
  tab.click("Truck")
  expect facts(tab)[..2] == ["Tue, Jan 12, 8:00 AM", "Sign 2: Street cleaning"]
  move_up(tab, 3)
  expect titles(tab) == ["No stopping", "Loading zone", "Street cleaning", "2 hour parking"]
  expect facts(tab) == ["Tue, Jan 12, 8:30 AM", "Sign 2: Loading zone", "30 min"]
}

test "with every sign removed there's no limit" {
  tab = open_at("2027-01-11", "10:00")
  tab.click("Remove sign 2")
  expect titles(tab) == ["No stopping", "Loading zone", "2 hour parking"]
  for _ in 0..3 { tab.click("Remove sign 1") }
  expect tab.has_text(css(".street"), "no signs yet")
  expect facts(tab) == ["None in the next 366 days"]
  expect tab.count(css(".stay")) == 7
}

test "a sign is dragged down by its face" {
  tab = open_at("2027-01-11", "10:00")
  tab.point_at(css(".signs > li:nth-child(1) .sign-face"), 100, 40)
  tab.pointer_down()
  for y in [200.0, 280.0] { tab.point_at(css(".street"), 160.0, y) }
  tab.pointer_up()
  expect titles(tab) == ["Street cleaning", "No stopping", "Loading zone", "2 hour parking"]
}

test "a sign whose hours have begun isn't called inactive, though a permit lifts that clause" {
  tab = open_at("2027-01-11", "12:00")
  choose(tab, "Alder Ave & 19th")
  tab.click("VISITOR")
  expect tab.texts(css(".responsible .tag")) == ["Sign 3 · Lifted on arrival"]
  tab.type("Arrival time", "18:00")
  expect tab.texts(css(".responsible .tag")) == ["Sign 3 · Inactive on arrival"]
  tab.click("ZONE C")
  expect tab.texts(css(".tag"))[2] == "Sign 3 · Lifted by permit"
}

test "the other sample pole has its signs in their order" {
  tab = open_tab("/")
  choose(tab, "Alder Ave & 19th")
  expect titles(tab) == ["Street cleaning", "Bus zone", "4 hour parking", "Permit parking only"]
}

test "a sign expires when its last night ends, and one that's far ahead still isn't no limit" {
  set_time_limit(120s)
  tab = open_at("2027-01-22", "05:59")
  add_pole(tab, "Elm")
  start_daily_ban(tab, "22:00", "06:00")
  type_span(tab, "2027-01-20", "2027-01-21")
  tab.click("Save the sign")
  expect headline(tab).contains("Can’t park") and tags(tab) == ["Sign 1 · Rules on arrival"]
  tab.type("Arrival time", "06:00")
  expect headline(tab).contains("No limit") and tags(tab) == ["Sign 1 · Expired"]
  expect lengths(tab) == List.filled(5, "no limit")

  tab.click("Edit sign 1")
  type_span(tab, "2028-06-01", "2028-06-02")
  tab.click("Save the sign")
  expect headline(tab).contains("A year") and tags(tab) == ["Sign 1 · Inactive on arrival"]
  expect lengths(tab) == List.filled(5, "a year")
}

test "Expired comes before any other tag, but only once every clause has expired" {
  over = Clause {
    rule: :no_parking,
    schedule: Schedule { ..always, dates: span("2027-01-04", "2027-01-10") },
  }

  signs: List<List<Clause>> = [
    [Clause { ..over, only_for: :bus }],
    [Clause { ..over, except_permits: ["ZONE A"] }],
    [over, two_hours],
  ]

  tab = open_signs(signs, "2027-01-11", "07:00")
  tab.click("ZONE A")
  expect tags(tab) == ["Sign 1 · Expired", "Sign 2 · Expired", "Sign 3 · Inactive on arrival"]
  expect headline(tab).contains("No limit")
}
