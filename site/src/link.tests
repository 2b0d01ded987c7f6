import ./helpers { cleaning }
import ./schedule { Schedule }

fn link_to(signs: List<List<Clause>>) -> Text {
  codec.base64_url(json.encode(Contents { name: "Elm", signs }))
}

test "a link keeps every sign, in its order" (name: Text, drafts: [draft.ClauseDraft; 5]) {
  var sent = Pole(name)
  for part in drafts {
    tidy = draft.ClauseDraft { ..part, permits: draft.permit_names(part.permits) }
    added = sent.add_sign([tidy.finished() else continue])
    sent.move_sign(sent.signs[added].id, 0)
  }

  received = decode(encode(sent)) else panic("unreadable")
  expect received.name == name and received.clauses() == sent.clauses()
}

expect decode(link_to([[cleaning]])) is not none
expect decode(link_to([[cleaning]]).first_bytes(40)) is none
expect decode(link_to([[]])) is none
expect decode(link_to([[Clause { ..cleaning, schedule: Schedule { days: [] } }]])) is none

test "a link's permits are spelled as the editor spells them" {
  sent = Clause { ..cleaning, except_permits: [each("zone a", "ZONE\u{a0}A")] }
  expect decode(link_to([[sent]]))?.clauses()
    == [[Clause { ..cleaning, except_permits: ["ZONE A"] }]]
}
