expect permit_names([" zone  a ", "Zone A", "  ", "école"]) == ["ZONE A", "ÉCOLE"]

type Gap = Int where 0 <= it < 5

test "names that read alike are one permit" (first: Text, second: Text, gap: Gap) {
  space = [" ", "   ", "\u{a0}", "\u{202f}", "\u{200b} \u{ad}"][gap]
  plain = "{first} É {second}"
  pasted = unicode.nfd("{space}{first}{space}é{space}{second}{space}")
  expect permit_names([plain, pasted]).size == 1
}

// Names are spelled again whenever a save or a link is read.
test "a permit's spelling is final" (typed: List<Text>) {
  expect permit_names(permit_names(typed)) == permit_names(typed)
}

expect permit_names(["E", "É", "ZONE A", "ZONEA"]).size == 4
