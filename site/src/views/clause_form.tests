import test_tabs { css, open_tab }
import ./driver { facts, open_at }

with test_tabs

test "permit A isn't taken for CONTRACTOR, which has an A in it" {
  tab = open_at("2027-01-11", "17:00")
  tab.click("Edit sign 1")
  tab.type("Permit names", "A")
  tab.press("enter")
  tab.click("Save the sign")
  tab.click("CONTRACTOR")
  expect facts(tab)[..2] == ["Mon, Jan 11, 5:00 PM", "Sign 1: No stopping"]
  expect tab.texts(css(".street .exceptions"))[0] == "Except with A permit"
}

test "a permit is the one that was typed, whatever it resembles and however it's ended" {
  set_time_limit(120s)

  // These are the start, the middle, the end and all of a name on the pole, and two that are new.
  names: List<Text> = ["ZONE", "TRACT", "D", "DISABLED", "ZONE A1", "R"]
  ending = each("enter", "tab", ",", "a click elsewhere")
  tab = open_tab("/")
  tab.click("Edit sign 1")
  for name in names {
    tab.type("Permit names", name.lower_ascii())
    if ending == "a click elsewhere" { tab.click(css(".editor h2")) } else { tab.press(ending) }
  }

  tab.click("Save the sign")
  expect tab.texts(css(".street .exceptions"))[0] == "Except with {names.join(" or ")} permit"
}

test "a suggested permit is picked by the arrow keys" {
  tab = open_tab("/")
  tab.click("Edit sign 1")
  tab.type("Permit names", "dis")
  for key in ["down", "enter"] { tab.press(key) }
  expect tab.texts(css(".preview .exceptions")) == ["Except with DISABLED permit"]
}

test "entering a permit again, or pressing Enter once more, adds no other" {
  tab = open_tab("/")
  tab.click("Edit sign 1")
  tab.type("Permit names", "A")
  tab.press("enter")
  match each("retype", "reopen", "nothing") {
    "retype" => tab.type("Permit names", "A")
    "reopen" => tab.press("backspace")
    else => {}
  }

  tab.press("enter")
  if tab.is_visible("Save the sign") { tab.click("Save the sign") }
  expect tab.texts(css(".street .exceptions"))[0] == "Except with A permit"
}

test "a permit that's pasted with a no-break space is the same permit" {
  tab = open_at("2027-01-11", "17:00")
  tab.click("Edit sign 1")
  tab.type("Permit names", "Zone\u{a0}A")
  tab.click("Save the sign")
  expect tab.count(css(".permits label")) == 3
  tab.click("ZONE A")
  expect facts(tab)[1] == "Sign 3: Loading zone"
}
