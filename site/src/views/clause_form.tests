import test_tabs { css }
import ./driver { facts, open_at }

with test_tabs

test "permit A isn't taken for CONTRACTOR, which has an A in it" {
  tab = open_at("2027-01-11", "17:00")
  tab.click("Edit sign 1")
  tab.type("Permit names", "A")
  tab.press("enter")
  tab.click("Save the sign")
  tab.click("CONTRACTOR")
  expect facts(tab)[..2] == ["Mon, Jan 11, 5:00 PM", "Sign 1: No stopping"]
  expect tab.texts(css(".street .exceptions"))[0] == "Except with A permit"
}
