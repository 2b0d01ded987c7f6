test "opening a clause and saving it changes nothing" (draft: ClauseDraft) {
  built = draft.finished() else return
  expect of_clause(built).finished() == built
}

expect ClauseDraft {}.problem() is none
expect ClauseDraft { days: [] }.problem() == :no_days
expect ClauseDraft { repeat: :monthly, ordinals: [] }.problem() == :no_ordinals
expect ClauseDraft { end: none }.problem() == :no_hours
expect ClauseDraft { end: calendar.field_time(9 * 60) }.problem() == :same_hours
expect ClauseDraft { kind: :permit_only }.problem() == :no_permit

test "a menu that's hidden has no effect" {
  expect ClauseDraft { end: none, is_all_day: true, ordinals: [] }.problem() is none
  expect ClauseDraft { kind: :zone, only_for: :bus }.clause().only_for is none
  expect ClauseDraft { kind: :free_parking, permits: ["A"] }.clause().except_permits.is_empty()
}

expect permit_names([" zone  a ", "Zone A", "  ", "école"]) == ["ZONE A", "ÉCOLE"]

type Gap = Int where 0 <= it < 5

test "names that read alike are one permit" (first: Text, second: Text, gap: Gap) {
  space = [" ", "   ", "\u{a0}", "\u{202f}", "\u{200b} \u{ad}"][gap]
  plain = "{first} É {second}"
  pasted = unicode.nfd("{space}{first}{space}é{space}{second}{space}")
  expect permit_names([plain, pasted]).size == 1
}

// Names are spelled again whenever a save or a link is read.
test "a permit's spelling is final" (typed: List<Text>) {
  expect permit_names(permit_names(typed)) == permit_names(typed)
}

expect permit_names(["E", "É", "ZONE A", "ZONEA"]).size == 4
