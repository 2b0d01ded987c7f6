import ./dates { MonthDay }
import ./helpers { cleaning, mlk_day, parade, season, span }
import ./samples
import ./schedule { Schedule }

fn link_to(signs: List<List<Clause>>) -> Text {
  codec.base64_url(json.encode(Contents { name: "Elm", signs }))
}

test "a link keeps every sign, in its order" (name: Text, drafts: [clause_draft.ClauseDraft; 5]) {
  var sent = Pole(name)
  for part in drafts {
    tidy = clause_draft.ClauseDraft { ..part, permits: spelling.permit_names(part.permits) }
    added = sent.add_sign([tidy.finished() else continue])
    sent.move_sign(sent.signs[added].id, 0)
  }

  received = decode(encode(sent)) else panic("unreadable")
  expect received.name == name and received.clauses() == sent.clauses()
}

expect decode(link_to([[cleaning]])) is not none
expect decode(link_to([[cleaning]]).first_bytes(40)) is none
expect decode(link_to([[]])) is none
expect decode(link_to([[Clause { ..cleaning, schedule: Schedule { days: [] } }]])) is none

test "a link's permits are spelled as the editor spells them" {
  sent = Clause { ..cleaning, except_permits: [each("zone a", "ZONE\u{a0}A")] }
  expect decode(link_to([[sent]]))?.clauses()
    == [[Clause { ..cleaning, except_permits: ["ZONE A"] }]]
}

test "a link is refused if its dates couldn't have been entered" {
  dated = [span("2027-01-20", "2027-02-21"), season((12, 1), (3, 31))].map(dates => {
    Clause { ..cleaning, schedule: Schedule { ..cleaning.schedule, dates } }
  })

  sent = json.encode(Contents { name: "Elm", signs: [dated] })
  expect decode(codec.base64_url(sent))?.clauses() == [dated]
  (right, wrong) = each(
    ("2027-02-21", "2027-01-19"),
    ("2027-02-21", "2027-02-29"),
    ("2027-01-20", "0000-01-20"),
    (`"month":3`, `"month":4`),
    (`"month":12`, `"month":13`),
    (`"day":1`, `"day":0`),
  )

  expect decode(codec.base64_url(sent.replace(right, wrong))) is none
}

test "a link keeps every holiday that can be entered" (drafts: [holiday_draft.HolidayDraft; 5]) {
  sent = Pole("Elm", holidays: drafts.filter_map(typed => typed.finished()))
  expect decode(encode(sent)) == sent
}

test "a link is refused if a holiday couldn't have been entered" {
  leap_day = Holiday { name: "Leap Day", date: :yearly(MonthDay { month: 2, day: 29 }) }
  holidays: List<Holiday> = [mlk_day, parade, leap_day]
  sent = json.encode(Contents { name: "Elm", signs: [], holidays })
  expect decode(codec.base64_url(sent))?.holidays == holidays
  (right, wrong) = each(
    ("Parade", ""),
    ("Parade", " "),
    ("Parade", "\u{200b}"),
    ("Parade", `Big\nParade`),
    ("2027-01-26", "2027-02-29"),
    ("2027-01-26", "0000-01-26"),
    (`"day":29`, `"day":30`),
    ("third", "fifth"),
    (`"monday",1`, `"monday",13`),
  )

  expect decode(codec.base64_url(sent.replace(right, wrong))) is none
}

test "a link keeps its grace" (grace: Grace) {
  expect decode(encode(Pole("Elm", grace: grace)))?.grace == grace
}

test "a link is refused if the menu doesn't offer its grace" {
  sent = json.encode(Contents { name: "Elm", signs: [], grace: 10 })
  wrong = each("1", "7", "20", "-5", "10.5", `"10"`, "null", "true", "18446744073709551626")
  expect decode(codec.base64_url(sent.replace("10", wrong))) is none
}

// This was made before there was grace.
test "a link with holidays and no grace opens with none" {
  sent = `{"name":"Elm","signs":[],"holidays":[{"name":"Parade","date":{"once":"2027-01-26"}}]}`
  expect decode(codec.base64_url(sent)) == Pole("Elm", holidays: [parade], grace: 0)
}

// This was made before there were dates and holidays.
test "an old link opens as it did" {
  old_link = "eyJuYW1lIjoiQWxkZXIgQXZlICYgMTl0aCIsInNpZ25zIjpbW3sicnVsZSI6InN0cmVldF9jbGVhbmluZyIsInNjaGVkdWxlIjp7ImRheXMiOlsidGh1cnNkYXkiXSwic3RhcnQiOjcyMCwiZW5kIjo4NDAsIndlZWtzIjp7Im1vbnRobHkiOlsiZmlyc3QiLCJ0aGlyZCJdfX0sImV4Y2VwdF9wZXJtaXRzIjpbXX1dLFt7InJ1bGUiOnsiem9uZSI6WyJidXMiLG51bGxdfSwic2NoZWR1bGUiOnsiZGF5cyI6WyJtb25kYXkiLCJ0dWVzZGF5Iiwid2VkbmVzZGF5IiwidGh1cnNkYXkiLCJmcmlkYXkiXSwic3RhcnQiOjQyMCwiZW5kIjo1NDAsIndlZWtzIjoid2Vla2x5In0sImV4Y2VwdF9wZXJtaXRzIjpbXX1dLFt7InJ1bGUiOnsidGltZV9saW1pdCI6MjQwfSwic2NoZWR1bGUiOnsiZGF5cyI6WyJtb25kYXkiLCJ0dWVzZGF5Iiwid2VkbmVzZGF5IiwidGh1cnNkYXkiLCJmcmlkYXkiLCJzYXR1cmRheSJdLCJzdGFydCI6NTQwLCJlbmQiOjEwODAsIndlZWtzIjoid2Vla2x5In0sImV4Y2VwdF9wZXJtaXRzIjpbIlpPTkUgQyIsIlZJU0lUT1IiXX0seyJydWxlIjoicGVybWl0X29ubHkiLCJzY2hlZHVsZSI6eyJkYXlzIjpbIm1vbmRheSIsInR1ZXNkYXkiLCJ3ZWRuZXNkYXkiLCJ0aHVyc2RheSIsImZyaWRheSIsInNhdHVyZGF5Iiwic3VuZGF5Il0sInN0YXJ0IjoxMzgwLCJlbmQiOjMwMCwid2Vla3MiOiJ3ZWVrbHkifSwiZXhjZXB0X3Blcm1pdHMiOlsiWk9ORSBDIl19XV19"
  expect decode(old_link) == samples.first_beat().poles[1]
}
