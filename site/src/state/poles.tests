import json
import test_tabs { css, open_blank_tab, open_tab }
import ../samples
import ../views/driver { titles }

with test_tabs

test "a change outlasts a reload" {
  tab = open_tab("/")
  tab.click("Remove sign 1")
  faces = tab.texts(css(".sign-face"))
  tab.reload()
  expect faces.size == 3 and tab.texts(css(".sign-face")) == faces
}

test "changes are undone and redone by the buttons and the keys" {
  tab = open_tab("/")
  for _ in 0..2 { tab.click("Remove sign 1") }
  tab.click("Undo")
  expect titles(tab)[0] == "Street cleaning"
  tab.press("ctrl+z")
  expect titles(tab)[0] == "No stopping" and tab.is_disabled("Undo")
  tab.press("ctrl+shift+z")
  tab.click("Redo")
  expect titles(tab)[0] == "Loading zone" and tab.is_disabled("Redo")
}

test "saving a sign as it was leaves nothing to undo" {
  tab = open_tab("/")
  for number in 1..=4 {
    tab.click("Edit sign {number}")
    tab.click("Save the sign")
  }

  expect tab.is_disabled("Undo")
}

test "two tabs keep each other's changes" {
  (first, second) = (open_tab("/"), open_tab("/"))
  first.click("Edit sign 4")
  first.type("Longest stay", "3 hours")
  second.click("Remove sign 1")
  first.click("Save the sign")
  expect titles(second) == ["Street cleaning", "Loading zone", "3 hour parking"]
  expect titles(first) == titles(second) and second.is_disabled("Undo")
}

test "a sign that another tab removes while it's being edited is put back" {
  (first, second) = (open_tab("/"), open_tab("/"))
  first.click("Edit sign 4")
  second.click("Remove sign 4")
  first.click("Save the sign")
  expect titles(second)[3] == "2 hour parking"
}

test "a damaged save is reported" {
  tab = open_blank_tab()
  tab.store(:local, "beat", `{"poles":[],"next_id":0}`)
  tab.visit("/")
  expect tab.has_text(css(".top-bar"), "couldn’t be read") and titles(tab).size == 4
}

test "a permit that was saved in two spellings is read as one" {
  tab = open_blank_tab()
  tab.store(:local, "beat", json.encode(samples.first_beat()).replace("CONTRACTOR", "ZONE\u{a0}A"))
  tab.visit("/")
  expect tab.texts(css(".permits label")) == ["DISABLED", "ZONE A"]
}

test "a sign that's being edited isn't saved over the one that was added after its undo" {
  (first, second) = (open_tab("/"), open_tab("/"))
  second.click("Add a sign")
  second.click("Save the sign")
  first.click("Edit sign 4")
  second.click("Undo")
  second.click("Add a sign")
  second.type("Rule", "No parking")
  second.click("Save the sign")
  first.click("Save the sign")
  expect titles(second) == [
    "No parking", "No stopping", "Street cleaning", "Loading zone", "1 hour parking",
    "2 hour parking",
  ]
}
