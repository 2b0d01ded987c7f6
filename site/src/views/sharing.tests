import test_tabs { css, open_tab }
import ../link
import ../pole { Pole }
import ./driver { choose, pole_name, titles }

with test_tabs

test "an officer gets the supervisor's pole once, beside their own" {
  supervisor = open_tab("/")
  supervisor.click("Remove sign 1")
  supervisor.click("Share")
  supervisor.click("Copy the link")
  sent = supervisor.value("Link")
  expect supervisor.copied() == sent

  address = "/#{sent.cut('#').1 else panic("no fragment")}"
  officer = open_tab(address, browser: "phone")
  expect pole_name(officer) == "Market St & 4th (2)" and officer.address() == "/"
  expect officer.texts(css(".sign-face")) == supervisor.texts(css(".sign-face"))
  choose(officer, "Market St & 4th")
  expect titles(officer).size == 4
  officer.visit(address)
  expect pole_name(officer) == "Market St & 4th (2)"
}

test "a damaged link says so" {
  tab = open_tab("/#eyJuYW1l")
  expect tab.has_text(css(".toast"), "That link is damaged") and titles(tab).size == 4
}

test "a link doesn't open another pole whose name begins the same way" {
  tab = open_tab("/#{link.encode(Pole("Elm St (north side)"))}")
  tab.visit("/#{link.encode(Pole("Elm St"))}")
  expect pole_name(tab) == "Elm St"
}
