import test_tabs { open_tab, wait }
import ../helpers { parade }
import ./driver {
  add_pole, choose, facts, holidays, open_at, open_with_holidays, pole_name, titles,
}

with test_tabs

test "the same arrival is tried at another pole, which is still open after a reload" {
  tab = open_at("2027-01-11", "16:00")
  choose(tab, "Alder Ave & 19th")
  expect facts(tab) == ["Mon, Jan 11, 11:00 PM", "Sign 3: Permit parking only", "7 hr"]
  tab.reload()
  expect pole_name(tab) == "Alder Ave & 19th"
}

test "a pole is added, renamed and deleted" {
  tab = open_tab("/")
  choose(tab, "New pole…")
  tab.type("Where it stands", "  ")
  expect tab.is_disabled("Save")
  tab.type("Where it stands", "Elm St")
  tab.click("Save")
  expect pole_name(tab) == "Elm St" and titles(tab).is_empty()
  choose(tab, "Rename this pole…")
  tab.type("Where it stands", "Oak St")
  tab.press("enter")
  choose(tab, "Delete this pole")
  expect pole_name(tab) == "Market St & 4th"
  tab.click("Undo")
  expect pole_name(tab) == "Oak St"
}

test "a new pole's name is trimmed, and numbered if it's taken" {
  tab = open_tab("/")
  for number in [2, 3] {
    add_pole(tab, " Alder Ave & 19th ")
    expect pole_name(tab) == "Alder Ave & 19th ({number})"
  }
}

test "Undo goes to the pole that it changes" {
  tab = open_tab("/")
  tab.click("Remove sign 1")
  choose(tab, "Alder Ave & 19th")
  tab.click("Undo")
  expect pole_name(tab) == "Market St & 4th" and titles(tab).size == 4
}

test "Undo moves on from a pole whose new sign it has taken off" {
  tab = open_tab("/")
  choose(tab, "Alder Ave & 19th")
  tab.click("Remove sign 1")
  choose(tab, "Market St & 4th")
  tab.click("Add a sign")
  tab.click("Save the sign")
  for _ in 0..2 { tab.click("Undo") }
  expect pole_name(tab) == "Alder Ave & 19th"
}

test "when another tab deletes the pole, its editor says so, and the last pole stays" {
  (first, second) = (open_tab("/"), open_tab("/"))
  first.click("Edit sign 1")
  choose(second, "Delete this pole")
  expect first.is_visible(
    "Market St & 4th has been deleted in another tab. Saving here will put it back."
  )
  first.click("Cancel")
  expect pole_name(first) == "Alder Ave & 19th"
  first.click("Poles")
  expect first.is_disabled("Delete this pole")
}

test "a tab that has undone a new pole doesn't jump to the next one that's added" {
  (first, second) = (open_tab("/"), open_tab("/"))
  add_pole(first, "Elm St")
  first.click("Undo")
  add_pole(second, "Oak St")
  expect pole_name(first) == "Market St & 4th" and pole_name(second) == "Oak St"
}

test "Undo says so when it takes away a pole that isn't showing" {
  tab = open_tab("/")
  add_pole(tab, "Elm St")
  choose(tab, "Alder Ave & 19th")
  tab.click("Undo")
  expect tab.is_visible("Removed Elm St.")
}

test "Undo and Redo either show the pole that they change, or say that it's gone" {
  set_time_limit(120s)
  tab = open_tab("/")
  add_pole(tab, "Elm St")
  tab.click("Add a sign")
  tab.click("Save the sign")
  choose(tab, "Delete this pole")

  // They go back over the deletion, the sign and the new pole, and then forward again.
  for step, keeps_it in [true, true, false, true, true, false] {
    wait(10s)
    choose(tab, "Alder Ave & 19th")
    tab.click(if step < 3 { "Undo" } else { "Redo" })
    expect (pole_name(tab) == "Elm St") == keeps_it
    expect tab.is_visible("Removed Elm St.") == not keeps_it
  }
}

test "a new pole starts with its own copy of the open pole's holidays" {
  set_time_limit(120s)
  tab = open_with_holidays([parade], "2027-01-25", "12:00")
  add_pole(tab, "Elm")
  expect holidays(tab) == ["Parade"]
  tab.click("Add a sign")
  tab.type("Rule", "No parking")
  for day in ["Mon", "Tue", "Wed", "Thu", "Fri", "Sun"] { tab.click(day) }
  tab.type("From", "10:00")
  tab.type("Until", "16:00")
  tab.type("On holidays", "And holidays")
  tab.click("Save the sign")
  expect tab.is_visible("Sundays, and holidays") and facts(tab)[0] == "Tue, Jan 26, 10:00 AM"
  tab.click("Remove Parade")
  expect facts(tab)[0] == "Sun, Jan 31, 10:00 AM"
  choose(tab, "Market St & 4th")
  expect holidays(tab) == ["Parade"]
}
