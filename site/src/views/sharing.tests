import test_tabs { css, open_tab }
import ../helpers { mlk_day, parade }
import ../link
import ../pole { Pole }
import ./driver {
  choose, except_holidays, facts, headline, holidays, open_at, open_with_holidays, pole_name,
  saved_holidays, set_grace, titles,
}

with test_tabs

test "an officer gets the supervisor's pole once, beside their own" {
  supervisor = open_tab("/")
  supervisor.click("Remove sign 1")
  supervisor.click("Share")
  supervisor.click("Copy the link")
  sent = supervisor.value("Link")
  expect supervisor.copied() == sent

  address = "/#{sent.cut('#').1 else panic("no fragment")}"
  officer = open_tab(address, browser: "phone")
  expect pole_name(officer) == "Market St & 4th (2)" and officer.address() == "/"
  expect officer.texts(css(".sign-face")) == supervisor.texts(css(".sign-face"))
  choose(officer, "Market St & 4th")
  expect titles(officer).size == 4
  officer.visit(address)
  expect pole_name(officer) == "Market St & 4th (2)"
}

test "a damaged link says so" {
  tab = open_tab("/#eyJuYW1l")
  expect tab.has_text(css(".toast"), "That link is damaged") and titles(tab).size == 4
}

test "a link doesn't open another pole whose name begins the same way" {
  tab = open_tab("/#{link.encode(Pole("Elm St (north side)"))}")
  tab.visit("/#{link.encode(Pole("Elm St"))}")
  expect pole_name(tab) == "Elm St"
}

test "a link gives the sender's answers, whatever holidays are kept where it's opened" {
  set_time_limit(120s)
  tab = open_with_holidays([mlk_day], "2027-01-18", "10:00")
  for sign in [4, 1] { except_holidays(tab, sign) }
  tab.click("Share")
  address = "/#{tab.value("Link").cut('#').1 else panic("no fragment")}"
  tab.click("Close")
  tab.click("Remove MLK Day")
  expect facts(tab)[0] == "Mon, Jan 18, 12:00 PM"

  tab.visit(address)
  expect pole_name(tab) == "Market St & 4th (2)" and facts(tab)[0] == "Tue, Jan 19, 6:00 AM"
  choose(tab, "Market St & 4th")
  expect holidays(tab).is_empty()

  choose(tab, "Market St & 4th (2)")
  tab.click("Use for all poles")
  expect saved_holidays(tab) == [[mlk_day], [mlk_day], [mlk_day]]
  tab.click("Undo")
  expect saved_holidays(tab) == [[], [], [mlk_day]]
}

test "a link's pole doesn't take the holidays of the one that's open" {
  tab = open_with_holidays([parade], "2027-01-18", "10:00")
  tab.visit("/#{link.encode(Pole("Elm"))}")
  expect pole_name(tab) == "Elm" and holidays(tab).is_empty()
  choose(tab, "Market St & 4th")
  expect holidays(tab) == ["Parade"]
}

test "a link gives the sender's answers, whatever grace is kept where it's opened" {
  set_time_limit(120s)
  tab = open_at("2027-01-11", "10:00")
  set_grace(tab, 10)
  tab.click("Share")
  address = "/#{tab.value("Link").cut('#').1 else panic("no fragment")}"
  tab.click("Close")
  set_grace(tab, 0)

  tab.visit(address)
  expect pole_name(tab) == "Market St & 4th (2)"
  expect headline(tab) == "Leave before 12:10 PM Mon, Jan 11, the same day"
  choose(tab, "Market St & 4th")
  expect headline(tab) == "Leave before 12:00 PM Mon, Jan 11, the same day"
  tab.visit(address)
  expect pole_name(tab) == "Market St & 4th (2)"
}

test "a link's pole doesn't take the grace of the one that's open" {
  tab = open_tab("/")
  set_grace(tab, 15)
  tab.visit("/#{link.encode(Pole("Elm"))}")
  expect pole_name(tab) == "Elm" and tab.value("Grace") == "0"
  choose(tab, "Market St & 4th")
  expect tab.value("Grace") == "15"
}
