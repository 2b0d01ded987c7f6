import test_tabs { css }
import ./driver { move_up, open_at }

with test_tabs

test "moving a limit above a ban brings a warning" {
  tab = open_at("2027-01-18", "10:00")
  expect tab.count(css(".overrides")) == 0
  move_up(tab, 4, places: 2)
  expect tab.texts(css(".overrides li")) == [
    "Sign 2: 2 hour parking lets this car park during Sign 4: Loading zone, as on Mon, Jan 18, 8:00 AM.",
    "Sign 2: 2 hour parking lets this car park during Sign 3: Street cleaning, as on Tue, Jan 26, 8:00 AM.",
    "If a ban should hold, drag its sign higher.",
  ]

  // With the limit lifted, nothing outranks the bans.
  tab.click("ZONE A")
  expect tab.count(css(".overrides")) == 0
}
