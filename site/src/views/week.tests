import test_tabs { BrowserTab, css }
import ../helpers { mlk_day, parade }
import ../holiday { Holiday }
import ./driver { open_at, open_with_holidays, style }

with test_tabs

fn blocks(tab: BrowserTab, day: Str) -> List<Text> {
  var labels = List<Text>()
  for n in 1..=tab.count(css("[data-day={day}] .block")) {
    labels.push(tab.attribute(css("[data-day={day}] .block:nth-child({n})"), "aria-label") else "")
  }

  labels
}

test "a cleaning Tuesday is drawn differently from the next one" {
  tab = open_at("2027-01-11", "10:00")
  expect tab.texts(css(".week h2")) == ["Jan 11 – Jan 17, 2027 for this car"]
  expect tab.texts(css(".day h3")).join(",") == "Mon 11,Tue 12,Wed 13,Thu 14,Fri 15,Sat 16,Sun 17"
  expect blocks(tab, "Tue") == [
    "midnight – 6 AM: unrestricted",
    "6 AM – 8 AM: banned (Sign 3: Loading zone)",
    "8 AM – 11 AM: banned (Sign 2: Street cleaning)",
    "11 AM – 4 PM: 2 hour limit (Sign 4: 2 hour parking)",
    "4 PM – 6 PM: banned (Sign 1: No stopping)",
    "6 PM – 8 PM: 2 hour limit (Sign 4: 2 hour parking)",
    "8 PM – midnight: unrestricted",
  ]
  expect tab.texts(css("[data-day=Tue] .tone-banned b")) == ["3", "2", "1"]
  expect style(tab, "[data-day=Tue] .block:nth-child(3)") == "width: 12.5%;"
  expect blocks(tab, "Sun") == ["All day: unrestricted"]
  tab.click("Next week")
  expect tab.texts(css("[data-day=Tue] .tone-banned b")) == ["3", "1"]
  tab.click("Previous week")
  expect blocks(tab, "Tue").size == 7
}

test "the week is drawn for the chosen vehicle and permits" {
  tab = open_at("2027-01-11", "10:00")
  tab.click("Truck")
  tab.click("ZONE A")
  expect blocks(tab, "Mon")[1] == "6 AM – 9 AM: 30 minute limit (Sign 3: Loading zone)"
  expect blocks(tab, "Mon")[2] == "9 AM – 4 PM: unrestricted"
}

test "a stay is drawn over midnight, and into the next week" {
  tab = open_at("2027-01-16", "21:00")
  expect style(tab, "[data-day=Sat] .arrival") == "left: 87.5%;"
  expect style(tab, "[data-day=Sat] .stay") == "left: 87.5%; width: 12.5%;"
  expect style(tab, "[data-day=Sun] .stay") == "left: 0%; width: 100%;"
  expect tab.count(css(".stay")) == 2 and tab.count(css(".pin")) == 1

  tab.click("Show the violation")
  expect style(tab, "[data-day=Mon] .stay") == "left: 0%; width: 25%;"
  expect style(tab, "[data-day=Mon] .violation") == "left: 25%;"
  expect tab.count(css(".stay")) == 1 and tab.count(css(".pin")) == 1

  tab.click("Show the arrival")
  expect tab.has_text(css(".week h2"), "Jan 11")
}

test "the hours and the blocks are labeled and colored" {
  tab = open_at("2027-01-11", "10:00")
  expect tab.texts(css(".hours span")).join(",") == "12 AM,3 AM,6 AM,9 AM,12 PM,3 PM,6 PM,9 PM"
  expect tab.texts(css("[data-day=Tue] .tone-banned span")) == ["Loading", "Cleaning", "No stop"]
  expect tab.texts(css("[data-day=Tue] .tone-limited span")) == ["2 hr max", "2 hr max"]
  expect tab.count(css("[data-day=Tue] .tone-open")) == 2
}

test "each holiday is named on its row, on a phone too" {
  set_time_limit(120s)
  service = Holiday {
    ..mlk_day,
    name: "National Day of Service and Remembrance for the Whole City",
  }

  tab = open_with_holidays([parade, mlk_day, service], "2027-01-20", "10:00")
  tab.resize(340, 700)
  expect tab.is_visible("MLK Day, {service.name}") and tab.count(css(".day .holiday")) == 1
  expect tab.has_text(css("[data-day=Mon]"), "MLK Day")
  expect not tab.overflows_horizontally(css(each("html", ".day .holiday")))
  tab.click("Next week")
  expect tab.texts(css("[data-day=Tue] .holiday")) == ["Parade"]
    and tab.count(css(".day .holiday")) == 1
}
