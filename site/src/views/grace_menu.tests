import test_tabs { css, open_tab }
import ./driver {
  add_mlk_day, add_pole, arrive, choose, facts, headline, holidays, open_at, pole_name, set_grace,
}

with test_tabs

test "the menu offers none, 5, 10 and 15 minutes, and the sample poles have none" {
  tab = open_tab("/")
  expect tab.texts(css(".grace option")) == ["none", "5 minutes", "10 minutes", "15 minutes"]
  expect tab.value("Grace") == "0"
  choose(tab, "Alder Ave & 19th")
  expect tab.value("Grace") == "0"
}

test "grace is undone and redone, at its own pole" {
  tab = open_tab("/")
  set_grace(tab, 10)
  set_grace(tab, 5)
  choose(tab, "Alder Ave & 19th")
  tab.click("Undo")
  expect pole_name(tab) == "Market St & 4th" and tab.value("Grace") == "10"
  tab.click("Undo")
  expect tab.value("Grace") == "0" and tab.is_disabled("Undo")
  tab.click("Redo")
  expect tab.value("Grace") == "10"
}

test "a new pole starts with the open one's grace, and Use for all poles doesn't copy it" {
  set_time_limit(120s)
  tab = open_tab("/")
  set_grace(tab, 10)
  add_pole(tab, "Elm St")
  expect pole_name(tab) == "Elm St" and tab.value("Grace") == "10"
  add_mlk_day(tab)
  tab.click("Use for all poles")
  choose(tab, "Alder Ave & 19th")
  expect holidays(tab) == ["MLK Day"] and tab.value("Grace") == "0"
}

test "a sign that's saved keeps the grace that another tab has set meanwhile" {
  (first, second) = (open_tab("/"), open_tab("/"))
  first.click("Edit sign 4")
  first.type("Longest stay", "3 hours")
  set_grace(second, 15)
  first.click("Save the sign")
  expect first.value("Grace") == "15" and second.value("Grace") == "15"
  expect second.has_text(css(".street"), "3 hour parking")
}

test "each pole's own grace outlasts a reload, and one Undo takes it back" {
  set_time_limit(120s)
  tab = open_at("2027-01-11", "10:00")
  set_grace(tab, 10)
  tab.reload()
  expect tab.value("Grace") == "10"
  choose(tab, "Alder Ave & 19th")
  arrive(tab, "2027-01-11", "10:00")
  expect headline(tab) == "Leave before 2:00 PM Mon, Jan 11, the same day"
  set_grace(tab, 15)
  expect headline(tab) == "Leave before 2:15 PM Mon, Jan 11, the same day"
  tab.click("Undo")
  expect headline(tab) == "Leave before 2:00 PM Mon, Jan 11, the same day"

  choose(tab, "Market St & 4th")
  add_pole(tab, "Elm St")
  expect tab.value("Grace") == "10"
  expect headline(tab).contains("No limit") and facts(tab) == ["None in the next 366 days"]
}
