import test_tabs { css, open_tab }
import ./views/driver { open_at }

with test_tabs

test "the page and its editor fit a small phone" {
  tab = open_at("2027-01-16", "23:45")
  tab.resize(340, 700)
  expect not tab.overflows_horizontally(css("html"))
  tab.click("Edit sign 2")
  expect not tab.overflows_horizontally(css(".editor"))
}

test "the fields for dates and holidays fit a small phone" {
  set_time_limit(120s)
  tab = open_at("2027-01-16", "23:45")
  tab.resize(340, 700)
  tab.click("Add a holiday")
  tab.type("Name", "W".repeat(60))
  tab.type("Falls on", "A weekday of a month, each year")
  expect not tab.overflows_horizontally(css(".holiday-editor"))
  tab.click("Save the holiday")
  expect not tab.overflows_horizontally(css("html"))
  tab.click("Edit sign 2")
  for extent in ["A season each year", "From one date to another"] {
    tab.type("Dates", extent)
    expect not tab.overflows_horizontally(css(".editor"))
  }
}

test "random use never breaks the page" {
  set_time_limit(120s)
  open_tab("/").run_random_steps(150)
}
