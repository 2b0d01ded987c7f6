import test_tabs { css, open_tab }
import ../helpers { mlk_day, parade }
import ../link
import ../pole { Pole }
import ./driver {
  add_holiday_on, add_mlk_day, choose, holidays, open_with_holidays, pole_name, saved_holidays,
  type_month_day,
}

with test_tabs

test "holidays are added, edited and removed, and outlast a reload" {
  set_time_limit(120s)
  tab = open_tab("/")
  expect holidays(tab).is_empty()
  add_mlk_day(tab)
  add_holiday_on(tab, " Parade ", "2027-01-26")
  expect tab.texts(css(".holidays li small")) == ["The 3rd Monday of January", "Jan 26, 2027"]
  tab.click("Edit MLK Day")
  expect tab.value("Name") == "MLK Day" and tab.value("Which one") == "third"
  tab.type("Name", "Leap Day")
  tab.type("Falls on", "A month and day, each year")
  type_month_day(tab, "Each year on", "February", 29)
  tab.click("Save the holiday")
  tab.reload()
  expect holidays(tab) == ["Leap Day", "Parade"] and tab.is_visible("Feb 29 each year")
  tab.click("Remove Leap Day")
  expect holidays(tab) == ["Parade"]
  choose(tab, "Alder Ave & 19th")
  expect holidays(tab).is_empty()
}

test "a holiday is undone and redone, at its own pole" {
  tab = open_tab("/")
  add_mlk_day(tab)
  choose(tab, "Alder Ave & 19th")
  tab.click("Undo")
  expect pole_name(tab) == "Market St & 4th" and holidays(tab).is_empty()
  tab.click("Redo")
  expect holidays(tab) == ["MLK Day"]
}

test "a holiday can't be saved without a name and a real date, and the editor says why" {
  tab = open_tab("/")
  tab.click("Add a holiday")
  tab.type("Name", "  ")
  expect tab.is_visible("Give the holiday a name.") and tab.is_disabled("Save the holiday")
  tab.type("Name", "Fair")
  expect tab.is_visible("A date is missing, or doesn’t exist.")
    and tab.is_disabled("Save the holiday")
  tab.type("Falls on", "A month and day, each year")
  type_month_day(tab, "Each year on", "June", 31)
  expect tab.is_visible("That month doesn’t have that day.") and tab.is_disabled("Save the holiday")
  tab.click("Cancel")
  expect holidays(tab).is_empty() and tab.is_disabled("Undo")
}

test "two tabs keep each other's holidays" {
  set_time_limit(120s)
  (first, second) = (open_tab("/"), open_tab("/"))
  add_mlk_day(first)
  add_holiday_on(second, "Parade", "2027-01-26")
  first.click("Edit Parade")
  first.type("Name", "Fair")
  second.click("Remove MLK Day")
  expect first.count(css("dialog .warning")) == 0
  first.click("Save the holiday")
  expect holidays(first) == ["Fair"] and holidays(second) == ["Fair"]

  first.click("Edit Fair")
  second.click("Remove Fair")
  expect first.has_text(css("dialog .warning"), "changed or removed in another tab")
  first.click("Save the holiday")
  expect holidays(second) == ["Fair"]
}

test "a holiday is saved to its own pole, though another tab has deleted that" {
  (first, second) = (open_tab("/"), open_tab("/"))
  add_mlk_day(first)
  first.click("Edit MLK Day")
  first.type("Name", "King Day")
  choose(second, "Delete this pole")
  expect first.has_text(css("dialog .warning"), "Market St & 4th has been deleted")
  first.click("Save the holiday")
  expect pole_name(first) == "Market St & 4th" and holidays(first) == ["King Day"]
  choose(first, "Alder Ave & 19th")
  expect holidays(first).is_empty()
}

test "a half-entered holiday outlasts a link that's opened in its tab, but not Escape" {
  set_time_limit(120s)
  tab = open_tab("/")
  tab.click("Add a holiday")
  tab.type("Name", "Parade")
  tab.type("Date", "2027-01-26")
  tab.visit("/#{link.encode(Pole("Elm"))}")
  expect pole_name(tab) == "Elm" and tab.is_visible("Save the holiday")
  tab.click("Save the holiday")
  expect pole_name(tab) == "Market St & 4th" and holidays(tab) == ["Parade"]
  choose(tab, "Elm")
  expect holidays(tab).is_empty()

  tab.click("Add a holiday")
  tab.type("Name", "Fair")
  expect tab.count(css("dialog[open]")) == 1
  tab.press("escape")
  expect tab.count(css("dialog[open]")) == 0 and holidays(tab).is_empty()
}

test "Use for all poles replaces the other lists, and leaves nothing to undo if they match" {
  set_time_limit(120s)
  tab = open_with_holidays([parade], "2027-01-11", "10:00")
  choose(tab, "Alder Ave & 19th")
  add_mlk_day(tab)
  for _ in 0..2 { tab.click("Use for all poles") }
  expect saved_holidays(tab) == [[mlk_day], [mlk_day]]
  tab.click("Undo")
  expect saved_holidays(tab) == [[parade], [mlk_day]]
  tab.click("Redo")
  expect saved_holidays(tab) == [[mlk_day], [mlk_day]]
}
