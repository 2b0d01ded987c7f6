// Steps that the page tests share.
import json
import test_tabs { BrowserTab, css, open_blank_tab }
import ../beat { Beat }
import ../clause { Clause }
import ../holiday { Holiday }
import ../link
import ../pole { Pole }
import ../samples

pub fn arrive(tab: BrowserTab, date: Str, time: Str) {
  tab.type("Arrival date", date)
  tab.type("Arrival time", time)
}

pub fn arrival(tab: BrowserTab) -> Text {
  "{tab.value("Arrival date")} {tab.value("Arrival time")}"
}

// What has to be settled before the page loads. Tabs in one `browser` share their storage.
pub data Device {
  browser: Text = "tab",
  time_zone: Text? = none,
  window: (Int, Int)? = none,
  has_touch_screen: Bool = false,
}

fn open_blank(device: Device) -> BrowserTab {
  tab = open_blank_tab(browser: device.browser)
  if device.time_zone is some(zone) { tab.set_time_zone(zone) }
  if device.has_touch_screen { tab.add_touch_screen() }
  if device.window is some((width, height)) { tab.resize(width, height) }
  tab
}

fn visit_at(tab: BrowserTab, address: Str, date: Str, time: Str) -> BrowserTab {
  tab.visit(address)
  arrive(tab, date, time)
  tab
}

// The downtown pole's street is cleaned on January 12 and 26, 2027.
pub fn open_at(date: Str, time: Str, device: Device = Device {}) -> BrowserTab {
  visit_at(open_blank(device), "/", date, time)
}

// Opens a pole that has these signs, from the top down.
pub fn open_signs(
  signs: [List<Clause>],
  date: Str,
  time: Str,
  device: Device = Device {},
) -> BrowserTab {
  var pole = Pole("Elm")
  for clauses in signs { pole.append_sign(clauses) }
  visit_at(open_blank(device), "/#{link.encode(pole)}", date, time)
}

// Opens the downtown pole, which has been saved with these holidays.
pub fn open_with_holidays(
  listed: [Holiday],
  date: Str,
  time: Str,
  device: Device = Device {},
) -> BrowserTab {
  var saved = samples.first_beat()
  for holiday in listed { saved.apply(0, :put_holiday(none, holiday)) }
  tab = open_blank(device)
  tab.store(:local, "beat", json.encode(saved))
  visit_at(tab, "/", date, time)
}

// The simulated browser has no layout, so a press lands only on its target, and its date and time
// fields have no parts to type in. Asking for a size moves the test to Chromium, which has both.
pub fn move_to_chromium(tab: BrowserTab) { _ = tab.bounding_box(css("html")) }

pub fn style(tab: BrowserTab, selector: Str) -> Text {
  tab.attribute(css(selector), "style") else panic("it has no style")
}

pub fn step_notes(tab: BrowserTab) -> List<Text> { tab.texts(css(".step span")) }

pub fn headline(tab: BrowserTab) -> Text { tab.texts(css(".verdict h2")).join("") }

pub fn facts(tab: BrowserTab) -> List<Text> { tab.texts(css(".verdict dd")) }

// Gives what each kind of vehicle says, from the car to the bus.
pub fn lengths(tab: BrowserTab) -> List<Text> { tab.texts(css(".vehicle small")) }

pub fn titles(tab: BrowserTab) -> List<Text> { tab.texts(css(".street .legend strong")) }

pub fn tags(tab: BrowserTab) -> List<Text> { tab.texts(css(".tag")) }

// Leaves the editor open on a new sign that says "No parking", every day, in these hours.
pub fn start_daily_ban(tab: BrowserTab, from: Str, until: Str) {
  tab.click("Add a sign")
  tab.type("Rule", "No parking")
  for day in ["Sat", "Sun"] { tab.click(day) }
  tab.type("Until", until)
  tab.type("From", from)
}

pub fn type_span(tab: BrowserTab, first: Str, last: Str) {
  tab.type("Dates", "From one date to another")
  tab.type("First date", first)
  tab.type("Last date", last)
}

pub fn type_month_day(tab: BrowserTab, label: Str, month: Str, day: Int) {
  tab.type("{label}, month", month)
  tab.type("{label}, day", "{day}")
}

pub fn holidays(tab: BrowserTab) -> List<Text> { tab.texts(css(".holidays li b")) }

// Gives each pole's, from the oldest pole.
pub fn saved_holidays(tab: BrowserTab) -> List<List<Holiday>> {
  saved = json.decode<Beat>(tab.stored(:local, "beat") else panic("nothing is saved"))
  saved.poles.map((_, pole) => pole.holidays)
}

pub fn except_holidays(tab: BrowserTab, sign: Int) {
  tab.click("Edit sign {sign}")
  tab.type("On holidays", "Except holidays")
  tab.click("Save the sign")
}

pub fn add_floating_holiday(tab: BrowserTab, name: Str, which: Str, weekday: Str, month: Str) {
  tab.click("Add a holiday")
  tab.type("Name", name)
  tab.type("Falls on", "A weekday of a month, each year")
  tab.type("Which one", which)
  tab.type("Weekday", weekday)
  tab.type("Month", month)
  tab.click("Save the holiday")
}

pub fn add_mlk_day(tab: BrowserTab) {
  add_floating_holiday(tab, "MLK Day", "3rd", "Monday", "January")
}

pub fn add_holiday_on(tab: BrowserTab, name: Str, date: Str) {
  tab.click("Add a holiday")
  tab.type("Name", name)
  tab.type("Date", date)
  tab.click("Save the holiday")
}

pub fn set_grace(tab: BrowserTab, minutes: Int) {
  tab.type("Grace", if minutes == 0 { "none" } else { "{minutes} minutes" })
}

pub fn move_up(tab: BrowserTab, number: Int, places: Int = 1) {
  tab.press_in(css(".signs > li:nth-child({number}) > button"), "space")
  for _ in 0..places { tab.press("up") }
  tab.press("space")
}

pub fn pole_name(tab: BrowserTab) -> Text { tab.texts(css(".blade")).join("") }

pub fn add_pole(tab: BrowserTab, name: Str) {
  choose(tab, "New pole…")
  tab.type("Where it stands", name)
  tab.click("Save")
}

pub fn choose(tab: BrowserTab, item: Str) {
  tab.click("Poles")
  tab.click(item)
}
