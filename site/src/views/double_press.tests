import test_tabs { css, wait }
import ../dates { MonthDay }
import ../helpers { mlk_day }
import ../holiday { Holiday }
import ./driver { arrival, except_holidays, facts, headline, holidays, open_at, open_with_holidays }

with test_tabs

const new_year = Holiday { name: "New Year's Day", date: :yearly(MonthDay { month: 1, day: 1 }) }
const presidents = Holiday { name: "Presidents' Day", date: :floating(:third, :monday, 2) }

test "a double click removes one holiday" {
  set_time_limit(120s)
  tab = open_with_holidays([new_year, mlk_day, presidents], "2027-01-18", "10:00")
  except_holidays(tab, 4)
  tab.resize(1400, each(2400, 844))
  for down in [5000.0, -100.0] { tab.scroll_by(css(".holidays"), 0, down) }
  tab.double_click("Remove New Year's Day")
  expect holidays(tab) == ["MLK Day", "Presidents' Day"]
  expect headline(tab).starts_with("Leave before 4:00 PM")
    and facts(tab)[1] == "Sign 1: No stopping"
  tab.click("Undo")
  expect holidays(tab) == ["New Year's Day", "MLK Day", "Presidents' Day"]
}

test "a double click that closes the editor leaves the arrival alone" {
  set_time_limit(120s)
  tab = open_at("2027-01-11", "10:00")
  _ = tab.bounding_box(css(".week"))  // This moves the test to Chromium, which has a layout.
  tab.click("Edit sign 4")
  tab.double_click(each("Save the sign", "Cancel"))
  expect tab.count(css("dialog.editor")) == 0 and arrival(tab) == "2027-01-11 10:00"
  expect headline(tab).starts_with("Leave before 12:00 PM")
  wait(1s)
  tab.click(css("[data-day=Wed]"))
  expect arrival(tab) == "2027-01-13 12:00"
}
