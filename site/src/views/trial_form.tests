import random
import test_tabs { BrowserTab, css, open_blank_tab, wait }
import ../helpers { at }
import ../time_words
import ./driver { arrival, arrive, facts, headline, lengths, move_to_chromium, open_at }

with test_tabs

fn open_in_chromium() -> BrowserTab {
  tab = open_at("2027-01-11", "10:00")
  move_to_chromium(tab)
  tab
}

fn click_first_part(tab: BrowserTab, field: Str) {
  tab.point_at(field, 18, 18)
  tab.pointer_down()
  tab.pointer_up()
}

fn type_keys(tab: BrowserTab, field: Str, keys: Str) {
  click_first_part(tab, field)
  for key in keys.chars { tab.press("{key}") }
}

fn has_no_answer(tab: BrowserTab) -> Bool {
  headline(tab).starts_with("When does it arrive?")
    and tab.count(css(".verdict dd, .step, .stay, .pin, .vehicle small")) == 0
}

test "a date that doesn't exist, or whose year is before 1000, gets no answer" {
  set_time_limit(120s)
  tab = open_in_chromium()
  type_keys(tab, "Arrival date", each("04312027", "02292027", "01010001", "12310999"))
  expect has_no_answer(tab)
  type_keys(tab, "Arrival date", "04302027")
  expect headline(tab) == "Leave before 12:00 PM Fri, Apr 30, the same day"
}

test "a time with its hour erased gets no answer" {
  set_time_limit(120s)
  tab = open_in_chromium()
  click_first_part(tab, "Arrival time")
  tab.press("backspace")
  expect has_no_answer(tab)
  tab.press("9")
  expect headline(tab) == "Leave before 11:00 AM Mon, Jan 11, the same day"
}

// The first step is at the arrival, and the browser gives a blank for a field that isn't valid.
fn answers_what_the_fields_show(tab: BrowserTab) -> Bool {
  (date, time) = (tab.value("Arrival date"), tab.value("Arrival time"))
  if date.is_empty() or date < "1000" or time.is_empty() { return has_no_answer(tab) }
  tab.texts(css(".step time")).first() == time_words.moment(at("{date} {time}"))
}

const field_keys: List<Text> = ["0", "1", "2", "3", "9", "backspace", "up", "down", "left", "right"]

test "whatever is typed or pressed, an answer is for what the fields show" {
  set_time_limit(5m)
  tab = open_in_chromium()
  var dice = random.new(each(1, 2, 3, 4))
  for _ in 0..8 {
    click_first_part(tab, if dice.below(3) == 0 { "Arrival time" } else { "Arrival date" })
    for _ in 0..1 + dice.below(8) {
      tab.press(field_keys[dice.below(field_keys.size)])
      expect answers_what_the_fields_show(tab)
    }

    match dice.below(4) {
      0 => tab.click("Truck")
      1 => tab.click(css("[data-day=Wed]"))
      2 => {
        // A finger that drags leaves the focus in the field.
        tab.finger_down(css("[data-day=Thu]"), 100, 20)
        tab.finger_move(css("[data-day=Thu]"), 300, 20)
        tab.finger_up()
      }
      else => {}
    }

    expect answers_what_the_fields_show(tab)
  }
}

test "the arrow keys stop at the first and the last minute that the fields take" {
  (date, time, key) = each(("1000-01-01", "00:00", "left"), ("9999-12-31", "23:59", "right"))
  tab = open_at(date, time)
  tab.press_in(css(".days"), key)
  expect answers_what_the_fields_show(tab) and arrival(tab) == "{date} {time}"
}

test "retyping one part of the date keeps the others" {
  tab = open_in_chromium()
  tab.press_in("Arrival date", "backspace")
  tab.press("2")
  expect facts(tab)[0] == "Thu, Feb 11, 12:00 PM"
}

test "a blank field gets a question, and no stale answer" {
  tab = open_at("2027-01-11", "10:00")
  tab.type(each("Arrival date", "Arrival time"), "")
  expect headline(tab).contains("Enter a date and a time.") and facts(tab).is_empty()
  arrive(tab, "2027-01-16", "19:00")
  expect headline(tab) == "Leave before 6:00 AM Mon, Jan 18, 2 days later"
}

test "the arrival starts at the device's own time, and Now catches up with it" {
  // A test's clock starts at 9:00 UTC on March 1, 2027.
  tab = open_blank_tab()
  tab.set_time_zone("Pacific/Honolulu")
  tab.visit("/")
  expect (tab.value("Arrival date"), tab.value("Arrival time")) == ("2027-02-28", "23:00")
  wait(90m)
  tab.click("Now")
  expect (tab.value("Arrival date"), tab.value("Arrival time")) == ("2027-03-01", "00:30")
}

test "a stay can run past the last date there is" {
  tab = open_at("9999-12-31", "21:00")
  expect facts(tab)[0] == "Sat, Jan 1, 10:00 AM"
}

test "each kind of vehicle shows its own stay" {
  tab = open_at("2027-01-11", "07:00")
  expect lengths(tab) == ["banned", "banned", "30m", "banned", "banned"]
  tab.click("Truck")
  expect facts(tab) == ["Mon, Jan 11, 7:30 AM", "Sign 3: Loading zone", "30 min"]
  tab.click("CONTRACTOR")
  expect lengths(tab) == ["3h", "3h", "3h", "3h", "3h"]
}
