import test_tabs { css, open_tab }
import ../clause { Clause }
import ../helpers { always }
import ./driver { add_pole, facts, headline, open_at, open_signs }

with test_tabs

test "permit A isn't taken for CONTRACTOR, which has an A in it" {
  tab = open_at("2027-01-11", "17:00")
  tab.click("Edit sign 1")
  tab.type("Permit names", "A")
  tab.press("enter")
  tab.click("Save the sign")
  tab.click("CONTRACTOR")
  expect facts(tab)[..2] == ["Mon, Jan 11, 5:00 PM", "Sign 1: No stopping"]
  expect tab.texts(css(".street .exceptions"))[0] == "Except with A permit"
}

test "a permit is the one that was typed, whatever it resembles and however it's ended" {
  set_time_limit(120s)

  // These are the start, the middle, the end and all of a name on the pole, and two that are new.
  names: List<Text> = ["ZONE", "TRACT", "D", "DISABLED", "ZONE A1", "R"]
  ending = each("enter", "tab", ",", "a click elsewhere")
  tab = open_tab("/")
  tab.click("Edit sign 1")
  for name in names {
    tab.type("Permit names", name.lower_ascii())
    if ending == "a click elsewhere" { tab.click(css(".editor h2")) } else { tab.press(ending) }
  }

  tab.click("Save the sign")
  expect tab.texts(css(".street .exceptions"))[0] == "Except with {names.join(" or ")} permit"
}

test "a suggested permit is picked by the arrow keys" {
  tab = open_tab("/")
  tab.click("Edit sign 1")
  tab.type("Permit names", "dis")
  for key in ["down", "enter"] { tab.press(key) }
  expect tab.texts(css(".preview .exceptions")) == ["Except with DISABLED permit"]
}

test "entering a permit again, or pressing Enter once more, adds no other" {
  tab = open_tab("/")
  tab.click("Edit sign 1")
  tab.type("Permit names", "A")
  tab.press("enter")
  match each("retype", "reopen", "nothing") {
    "retype" => tab.type("Permit names", "A")
    "reopen" => tab.press("backspace")
    else => {}
  }

  tab.press("enter")
  if tab.is_visible("Save the sign") { tab.click("Save the sign") }
  expect tab.texts(css(".street .exceptions"))[0] == "Except with A permit"
}

test "a permit that's pasted with a no-break space is the same permit" {
  tab = open_at("2027-01-11", "17:00")
  tab.click("Edit sign 1")
  tab.type("Permit names", "Zone\u{a0}A")
  tab.click("Save the sign")
  expect tab.count(css(".permits label")) == 3
  tab.click("ZONE A")
  expect facts(tab)[1] == "Sign 3: Loading zone"
}

test "limits of 25 minutes and of 5 hours are built from the menus" {
  tab = open_at("2027-01-11", "10:00")
  add_pole(tab, "Elm")
  tab.click("Add a sign")
  tab.type("Longest stay", "25 minutes")
  tab.click("Save the sign")
  expect facts(tab) == ["Mon, Jan 11, 10:25 AM", "Sign 1: 25 minute parking", "25 min"]
  tab.click("Edit sign 1")
  tab.type("Longest stay", "5 hours")
  tab.click("Save the sign")
  expect facts(tab) == ["Mon, Jan 11, 3:00 PM", "Sign 1: 5 hour parking", "5 hr"]
}

test "both menus offer every 5 minutes up to an hour, every hour up to 12, and a few more" {
  var expected = List<Text>()
  for minutes in 5..60 by 5 { expected.push("{minutes} minutes") }
  expected.extend(["1 hour", "90 minutes"])
  for hours in 2..=12 { expected.push("{hours} hours") }
  expected.extend(["24 hours", "48 hours", "72 hours"])

  tab = open_tab("/")
  tab.click("Edit sign 4")
  expect tab.texts(css(".menus:first-child label:nth-child(2) option")) == expected
  tab.type("Rule", "Loading or reserved zone")
  expected.insert(0, "no limit")
  expect tab.texts(css(".menus:first-child label:nth-child(3) option")) == expected
}

test "a link's limit that the menu doesn't offer is listed first, and is kept" {
  tab = open_signs([[Clause { rule: :time_limit(7), schedule: always }]], "2027-01-11", "10:00")
  expect headline(tab) == "Leave before 10:07 AM Mon, Jan 11, the same day"
  tab.click("Edit sign 1")
  expect tab.value("Longest stay") == "7"
  expect tab.texts(css(".menus:first-child label:nth-child(2) option"))[..2]
    == ["7 minutes", "5 minutes"]
  tab.click("Save the sign")
  expect not tab.is_visible("Save the sign")
  expect headline(tab) == "Leave before 10:07 AM Mon, Jan 11, the same day"
}
