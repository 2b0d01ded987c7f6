import test_tabs { css, open_tab }
import ./driver { choose, facts, move_up, open_at, titles }

with test_tabs

test "a first visit shows the downtown pole" {
  tab = open_tab("/")
  expect tab.texts(css(".street .legend > *")) == [
    "No stopping", "4 PM – 6 PM", "Mon–Fri",
    "Street cleaning", "8 AM – 11 AM", "Alternate Tuesdays",
    "Loading zone", "trucks only, 30 minute limit", "6 AM – 9 AM", "Mon–Fri",
    "2 hour parking", "8 AM – 8 PM", "Mon–Sat",
  ]
  expect tab.texts(css(".symbol b, .symbol i")) == ["2", "hour"]
  expect tab.texts(css(".street .exceptions"))
    == ["Except with CONTRACTOR permit", "Except with ZONE A or DISABLED permit"]
}

test "each sign says what it's doing, and the responsible one is marked" {
  tab = open_at("2027-01-12", "08:30")
  tab.click("ZONE A")
  expect tab.texts(css(".tag")) == [
    "Sign 1 · Inactive on arrival",
    "Sign 2 · Rules on arrival",
    "Sign 3 · Outranked on arrival",
    "Sign 4 · Lifted by permit",
  ]
  expect tab.texts(css(".responsible strong")) == ["Street cleaning"]
}

test "moving a sign up gives it precedence" {
  tab = open_at("2027-01-12", "08:00")
  tab.click("Truck")
  expect facts(tab)[..2] == ["Tue, Jan 12, 8:00 AM", "Sign 2: Street cleaning"]
  move_up(tab, 3)
  expect titles(tab) == ["No stopping", "Loading zone", "Street cleaning", "2 hour parking"]
  expect facts(tab) == ["Tue, Jan 12, 8:30 AM", "Sign 2: Loading zone", "30 min"]
}

test "with every sign removed there's no limit" {
  tab = open_at("2027-01-11", "10:00")
  tab.click("Remove sign 2")
  expect titles(tab) == ["No stopping", "Loading zone", "2 hour parking"]
  for _ in 0..3 { tab.click("Remove sign 1") }
  expect tab.has_text(css(".street"), "no signs yet")
  expect facts(tab) == ["None in the next 366 days"]
  expect tab.count(css(".stay")) == 7
}

test "a sign is dragged down by its face" {
  tab = open_at("2027-01-11", "10:00")
  tab.point_at(css(".signs > li:nth-child(1) .sign-face"), 100, 40)
  tab.pointer_down()
  for y in [200.0, 280.0] { tab.point_at(css(".street"), 160.0, y) }
  tab.pointer_up()
  expect titles(tab) == ["Street cleaning", "No stopping", "Loading zone", "2 hour parking"]
}

test "a sign whose hours have begun isn't called inactive, though a permit lifts that clause" {
  tab = open_at("2027-01-11", "12:00")
  choose(tab, "Alder Ave & 19th")
  tab.click("VISITOR")
  expect tab.texts(css(".responsible .tag")) == ["Sign 3 · Lifted on arrival"]
  tab.type("Arrival time", "18:00")
  expect tab.texts(css(".responsible .tag")) == ["Sign 3 · Inactive on arrival"]
  tab.click("ZONE C")
  expect tab.texts(css(".tag"))[2] == "Sign 3 · Lifted by permit"
}

test "the other sample pole has its signs in their order" {
  tab = open_tab("/")
  choose(tab, "Alder Ave & 19th")
  expect titles(tab) == ["Street cleaning", "Bus zone", "4 hour parking", "Permit parking only"]
}
