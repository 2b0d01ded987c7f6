import json
import test_tabs { css, open_tab }
import ../beat { Beat }
import ../helpers { cleaning }
import ../link
import ../pole { Pole }
import ../samples
import ../wording
import ./driver {
  add_holiday_on, arrive, choose, facts, headline, holidays, lengths, open_at, pole_name, set_grace,
  titles,
}

with test_tabs

test "an overnight ban on trucks is built from the menus" {
  tab = open_at("2027-01-15", "21:00")
  tab.click("Add a sign")
  tab.type("Rule", "No parking")
  tab.type("Applies to", "trucks")
  tab.type("Until", "05:00")
  tab.type("From", "22:30")
  expect tab.is_visible("Until, the next day")
  expect tab.texts(css(".preview .legend > *"))
    == ["No parking", "for trucks", "10:30 PM – 5 AM", "Mon–Fri"]
  tab.click("Save the sign")

  expect facts(tab) == ["Sat, Jan 16, 10:00 AM", "Sign 5: 2 hour parking", "13 hr"]
  expect tab.texts(css(".tag"))[0] == "Sign 1 · Not for this vehicle"
  tab.click("Truck")
  expect facts(tab) == ["Fri, Jan 15, 10:30 PM", "Sign 1: No parking", "1 hr 30 min"]
}

test "a new ban goes on top, where no old limit can set it aside" {
  tab = open_at("2027-01-11", "10:00")
  choose(tab, "Alder Ave & 19th")
  tab.click("Add a sign")
  tab.type("Rule", "No stopping")
  tab.click("Save the sign")
  expect facts(tab) == ["Mon, Jan 11, 10:00 AM", "Sign 1: No stopping", "Mon, Jan 11, 6:00 PM"]
  expect tab.count(css(".set-aside")) == 0
}

test "a new limit goes under a shorter one" {
  tab = open_at("2027-01-11", "10:00")
  tab.click("Add a sign")
  tab.type("Longest stay", "72 hours")
  for choice in ["Sat", "Sun", "All day"] { tab.click(choice) }
  tab.click("Save the sign")
  expect titles(tab)[3..] == ["2 hour parking", "72 hour parking"]
  expect facts(tab) == ["Mon, Jan 11, 12:00 PM", "Sign 4: 2 hour parking", "2 hr"]
}

test "a new limit goes over a longer one" {
  tab = open_at("2027-01-11", "10:00")
  tab.click("Add a sign")
  tab.type("Longest stay", "15 minutes")
  tab.click("Save the sign")
  expect facts(tab) == ["Mon, Jan 11, 10:15 AM", "Sign 4: 15 minute parking", "15 min"]
}

test "street cleaning moves to the other Tuesdays, and then to certain ones" {
  tab = open_at("2027-01-19", "10:00")
  expect tab.texts(css(".dates")) == ["Jan 26, Feb 9, Feb 23…"]
  tab.click("Edit sign 2")
  tab.type("Falls on", "Jan 19, Feb 2, Feb 16…")
  tab.click("Save the sign")
  expect facts(tab)[1] == "Sign 2: Street cleaning"

  tab.click("Edit sign 2")
  tab.type("Repeats", "Certain weeks of the month")
  tab.click("3rd")
  tab.click("last")
  tab.click("Save the sign")
  expect tab.texts(css(".dates")) == ["Jan 26, Feb 2, Feb 23…"]
}

test "a loading zone becomes a taxi stand with no limit" {
  tab = open_at("2027-01-11", "06:00")
  tab.click("Edit sign 3")
  tab.type("Reserved for", "taxis")
  tab.type("Longest stay", "no limit")
  tab.click("Save the sign")
  expect lengths(tab) == ["banned", "banned", "banned", "5h", "banned"]
}

test "a permit that's typed and not entered is still saved, in one spelling" {
  tab = open_at("2027-01-11", "17:00")
  tab.click("Edit sign 1")
  tab.type("Permit names", " zone a")
  tab.click("Save the sign")
  expect tab.texts(css(".permits label")) == ["CONTRACTOR", "DISABLED", "ZONE A"]
  tab.click("ZONE A")
  expect facts(tab)[1] == "Sign 3: Loading zone"
}

test "a sign can have several clauses, and lose its first" {
  tab = open_at("2027-01-17", "01:00")
  tab.click("Edit sign 4")
  tab.click("Add a clause")
  tab.click(css(".part:nth-child(2) .choice", text: "Sun"))
  tab.click(css(".part:nth-child(2) .all-day input"))
  tab.click("Save the sign")
  expect facts(tab) == ["Sun, Jan 17, 2:00 AM", "Sign 4: 1 hour parking", "1 hr"]

  tab.click("Edit sign 4")
  tab.click("Remove clause 1")
  expect not tab.is_visible("Remove clause 1")
  tab.click("Save the sign")
  expect titles(tab)[3..] == ["1 hour parking"]
}

test "an unfinished sign can't be saved, and says what it lacks" {
  tab = open_at("2027-01-11", "10:00")
  tab.click("Edit sign 2")
  tab.click("Tue")
  expect tab.is_visible("Pick at least one day.") and tab.is_disabled("Save the sign")
  tab.click("Wed")
  tab.type("From", "")
  expect tab.is_visible("Enter both times, or tick All day.")
  tab.click("All day")
  expect not tab.is_disabled("Save the sign")
}

test "Escape asks before it discards changes, and they don't come back" {
  tab = open_at("2027-01-11", "10:00")
  tab.click("Edit sign 4")
  tab.type("Longest stay", "15 minutes")
  tab.press("escape")
  tab.click("Keep editing")
  expect tab.value("Longest stay") == "15"
  tab.press("escape")
  tab.click("Discard")
  expect facts(tab)[2] == "2 hr"
  tab.click("Edit sign 4")
  expect tab.value("Longest stay") == "120"
  tab.press("escape")
  expect not tab.is_visible("Save the sign")
}

test "a half-built sign outlasts a link that's opened in its tab" {
  tab = open_tab("/")
  tab.click("Edit sign 4")
  tab.type("Longest stay", "3 hours")
  tab.visit("/#{link.encode(Pole("Elm"))}")
  expect tab.is_visible("Save the sign")
  tab.click("Save the sign")
  expect pole_name(tab) == "Market St & 4th" and titles(tab)[3..] == ["3 hour parking"]
  choose(tab, "Elm")
  expect titles(tab).is_empty()
}

test "the browser asks before a reload, if the sign has been changed" {
  tab = open_tab("/")
  tab.click("Edit sign 4")
  tab.reload()
  expect tab.browser_messages().is_empty()
  tab.click("Edit sign 4")
  tab.type("Longest stay", "3 hours")
  tab.reload()
  expect tab.browser_messages() == ["Leave site?"]
}

test "the editor says so if saving would replace another tab's change" {
  (first, second) = (open_tab("/"), open_tab("/"))
  first.click("Edit sign 4")
  second.click("Remove sign 1")
  expect first.count(css(".editor .warning")) == 0
  second.click("Edit sign 3")
  second.click("Add a clause")
  second.click("Save the sign")
  expect first.texts(css(".editor .warning"))
    == ["This sign has been changed in another tab. Saving here will replace that change."]
}

test "saving puts back a pole that another tab has deleted, with its holidays and its grace" {
  set_time_limit(120s)
  first = open_tab("/")
  set_grace(first, 10)
  add_holiday_on(first, "MLK Day", "2027-01-18")
  first.click("Edit sign 4")
  first.type("Longest stay", "3 hours")
  choose(open_tab("/"), "Delete this pole")
  first.click("Save the sign")
  expect pole_name(first) == "Market St & 4th"
  expect holidays(first) == ["MLK Day"] and first.value("Grace") == "10"

  arrive(first, "2027-01-18", "10:00")
  expect headline(first) == "Leave before 1:10 PM Mon, Jan 18, the same day"
  expect facts(first)[1..]
    == ["Sign 4: 3 hour parking", "3 hr 10 min", "10 min", "MLK Day (Jan 18)"]

  // The pole and its new sign came back in one change.
  first.click("Undo")
  expect pole_name(first) == "Alder Ave & 19th" and first.is_disabled("Undo")
}

type Meddling = add_a_pole | delete | remove_the_sign | move_the_sign | rewrite_the_sign

// The first pole's fourth sign is the one that's being edited.
fn meddle(edit saved: Beat, step: Meddling) {
  match step {
    :add_a_pole => _ = saved.add(Pole("Oak St"))
    :delete => saved.delete(0)
    :remove_the_sign => saved.apply(0, :remove_sign(3))
    :move_the_sign => saved.apply(0, :move_sign(3, 0))
    :rewrite_the_sign => saved.apply(0, :put_sign(3, [cleaning]))
  }
}

test "whatever another tab saves, a half-built sign is saved to its own pole and no other" {
  set_time_limit(5m)
  tab = open_tab("/")
  tab.click("Edit sign 4")
  tab.type("Longest stay", "3 hours")
  var theirs = samples.first_beat()
  for _ in 0..2 {
    meddle(edit theirs, each(Meddling.all))
    tab.store(:local, "beat", json.encode(theirs))
  }

  expect tab.is_visible("Save the sign")
  tab.click("Save the sign")
  expect pole_name(tab) == "Market St & 4th"

  // Its other signs are as the other tab left them, or as they were if it deleted the pole.
  left = theirs.poles.get(0) else samples.first_beat().poles[0]
  others = left.signs.filter(sign => sign.id != 3).map(sign => wording.sign_title(sign))
  expect titles(tab).sorted() == (others + ["3 hour parking"]).sorted()

  saved = json.decode<Beat>(tab.stored(:local, "beat") else panic("nothing is saved"))
  expect theirs.poles.all((id, pole) => id == 0 or saved.poles.get(id) == pole)
}
