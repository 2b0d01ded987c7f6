import test_tabs { BrowserTab, css }
import ./driver { headline, open_at }

with test_tabs

// Asking for a size moves the test to Chromium, where a date or a time has parts.
fn open_in_chromium() -> BrowserTab {
  tab = open_at("2027-01-11", "10:00")
  _ = tab.bounding_box("Arrival date")
  tab
}

fn click_first_part(tab: BrowserTab, field: Str) {
  tab.point_at(field, 18, 18)
  tab.pointer_down()
  tab.pointer_up()
}

fn type_keys(tab: BrowserTab, field: Str, keys: Str) {
  click_first_part(tab, field)
  for key in keys.chars { tab.press("{key}") }
}

fn has_no_answer(tab: BrowserTab) -> Bool {
  headline(tab).starts_with("When does it arrive?")
    and tab.count(css(".verdict dd, .step, .stay, .pin, .vehicle small")) == 0
}

test "a date that doesn't exist, or whose year is before 1000, gets no answer" {
  set_time_limit(120s)
  tab = open_in_chromium()
  type_keys(tab, "Arrival date", each("04312027", "02292027", "01010001", "12310999"))
  expect has_no_answer(tab)
  type_keys(tab, "Arrival date", "04302027")
  expect headline(tab) == "Leave before 12:00 PM Fri, Apr 30, the same day"
}

test "a time with its hour erased gets no answer" {
  set_time_limit(120s)
  tab = open_in_chromium()
  click_first_part(tab, "Arrival time")
  tab.press("backspace")
  expect has_no_answer(tab)
  tab.press("9")
  expect headline(tab) == "Leave before 11:00 AM Mon, Jan 11, the same day"
}
