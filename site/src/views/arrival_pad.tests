import test_tabs { BrowserTab, css, wait }
import ../helpers { mlk_day }
import ../holiday { Holiday }
import ./driver { Device, arrival, facts, headline, open_at, open_with_holidays, set_grace }

with test_tabs

fn phone(width: Int, height: Int) -> Device {
  Device { window: (width, height), has_touch_screen: true }
}

fn point(tab: BrowserTab, day: Str, hour: Int) {
  row = css("[data-day={day}]")
  tab.point_at(row, tab.bounding_box(row).width * F64(hour) / 24.0, 10.0)
}

test "the answer follows a drag, and stays where it's let go" {
  tab = open_at("2027-01-11", "10:00")
  point(tab, "Wed", 12)
  tab.pointer_down()
  expect arrival(tab) == "2027-01-13 12:00"
  point(tab, "Fri", 15)
  expect facts(tab) == ["Fri, Jan 15, 4:00 PM", "Sign 1: No stopping", "1 hr"]
  tab.pointer_up()
  point(tab, "Mon", 3)
  expect arrival(tab) == "2027-01-15 15:00"
}

test "Escape calls off a drag" {
  tab = open_at("2027-01-11", "10:07")
  point(tab, "Wed", 12)
  tab.pointer_down()
  tab.press("escape")
  point(tab, "Fri", 15)
  tab.pointer_up()
  expect arrival(tab) == "2027-01-11 10:07"
}

test "a tap sets the arrival, and a finger that scrolls doesn't" {
  tab = open_at("2027-01-11", "10:07", device: phone(390, 800))
  tab.tap(css("[data-day=Sun]"))
  expect arrival(tab) == "2027-01-17 12:00"
  tab.finger_down(css("[data-day=Sat]"), 50, 10)
  tab.finger_move(css("[data-day=Wed]"), 50, 10)
  tab.finger_up()
  expect arrival(tab) == "2027-01-17 12:00"
}

test "the arrow keys move the arrival, and turn the week" {
  tab = open_at("2027-01-11", "00:00")
  tab.press_in(css(".days"), "left")
  expect arrival(tab) == "2027-01-10 23:45" and tab.has_text(css(".week h2"), "Jan 4")
  for key in ["down", "down", "up", "right"] { tab.press(key) }
  expect arrival(tab) == "2027-01-12 00:00"
}

test "a drag across a holiday finds each row, and doesn't move the week" {
  set_time_limit(120s)
  service = Holiday { ..mlk_day, name: "Day of Service" }
  tab = open_with_holidays([mlk_day, service], "2027-01-20", "10:00")
  tab.resize(each(1300, 390), 1400)
  top = tab.bounding_box(css(".week")).y
  point(tab, "Sun", 12)
  tab.pointer_down()
  for i, day in ["Mon", "Tue", "Wed", "Thu", "Fri", "Sat", "Sun"] {
    row = css("[data-day={day}]")
    box = tab.bounding_box(row)
    for y in [2.0, box.height - 2.0] {
      tab.point_at(row, box.width / 2.0, y)
      expect arrival(tab) == "2027-01-{18 + i} 12:00"
    }

    expect tab.bounding_box(css(".week")).y == top
  }
}

test "the week doesn't move as the line for grace comes and goes during a drag" {
  set_time_limit(120s)
  tab = open_with_holidays(each<List<Holiday>>([], [mlk_day]), "2027-01-20", "15:00")
  set_grace(tab, 10)
  tab.resize(each(1300, 390), 1400)
  top = tab.bounding_box(css(".week")).y
  point(tab, "Wed", 15)
  tab.pointer_down()
  for (day, hour, has_grace) in [("Wed", 12, true), ("Wed", 15, false), ("Mon", 12, true)] {
    point(tab, day, hour)
    expect tab.has_text(css(".verdict"), "Grace") == has_grace
    expect tab.bounding_box(css(".week")).y == top
  }
}

test "a finger that slides level along a day stays on that day" {
  set_time_limit(120s)
  tab = open_at("2027-01-11", "10:00", device: phone(each(390, 360, 430), 844))
  row = css("[data-day=Sat]")
  size = tab.bounding_box(row)
  tab.finger_down(row, size.width * 10.0 / 24.0, size.height / 2.0)
  (start, week) = (tab.bounding_box(row), tab.bounding_box(css(".week")))
  for hour in 11..=20 {
    tab.finger_move(row, size.width * F64(hour) / 24.0, size.height / 2.0)
    expect tab.bounding_box(row) == start and tab.bounding_box(css(".week")) == week
    expect arrival(tab) == "2027-01-16 {hour}:00"
  }

  tab.finger_up()
  expect arrival(tab) == "2027-01-16 20:00" and facts(tab)[1] == "Sign 3: Loading zone"
  expect headline(tab) == "Leave before 6:00 AM Mon, Jan 18, 2 days later"
  expect tab.is_visible("Show the violation")
}

// Where the page is when the press begins.
type Start = as_opened | week_turned | scrolled_to_the_end

test "the week keeps still under a press, however the page round it grows and shrinks" {
  set_time_limit(5m)

  // This name takes more lines than the answer keeps free, at any width.
  wordy = Holiday { ..mlk_day, name: "Day of Service ".repeat(14).trim() }
  start = each(Start.all)
  first_date = if start == :week_turned { "2027-01-11" } else { "2027-01-18" }
  tab = open_with_holidays([wordy], first_date, "10:00")

  // On a phone the signs come last, so the week is out of sight at the page's end.
  (width, height) = if start == :scrolled_to_the_end {
    each((1000, 1200), (1400, 900))
  } else {
    each((320, 1700), (390, 844), (1000, 900), (1400, 2400))
  }

  tab.resize(width, height)
  match start {
    :as_opened => {}
    :week_turned => tab.click("Next week")
    :scrolled_to_the_end => tab.scroll_by(css(".days"), 0, 5000)
  }

  point(tab, "Sun", 12)
  days = tab.bounding_box(css(".days"))
  tab.pointer_down()
  for (day, date, hour) in [("Sun", 24, 12), ("Mon", 18, 17), ("Sat", 23, 20), ("Mon", 18, 21)] {
    point(tab, day, hour)
    expect tab.bounding_box(css(".days")) == days and arrival(tab) == "2027-01-{date} {hour}:00"
    expect tab.has_text(css(".verdict"), "Day of Service") == (day == "Mon")
  }

  // Nor does it move before a second click could come.
  point(tab, "Sun", 12)
  tab.pointer_up()
  wait(400ms)
  expect tab.bounding_box(css(".days")) == days
}
