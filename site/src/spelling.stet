// How the names of permits and holidays are spelled, whether they're typed, saved or sent.
import unicode
import ./clause { Clause }

// Permits are compared by name, so each is spelled one way, in capitals as on a sign.
pub fn permit_names(typed: [Text]) -> List<Text> {
  var names = List<Text>()
  for entry in typed {
    name = unicode.words(unicode.nfc(unicode.upper(unicode.nfd(visible(entry))))).join(" ")
    if not name.is_empty() and not names.has(name) { names.push(name) }
  }

  names
}

// A save or a link from an earlier version of the page may spell a permit another way.
pub fn respelled(clauses: [Clause]) -> List<Clause> {
  clauses.map(clause => Clause { ..clause, except_permits: permit_names(clause.except_permits) })
}

// A holiday's name keeps its capitals. Returns none if nothing in it shows.
pub fn holiday_name(typed: Str) -> Text? {
  if unicode.words(visible(typed)).is_empty() { return none }
  unicode.words(typed).join(" ")
}

// Pasted text can carry soft hyphens and other characters that don't show.
fn visible(text: Str) -> Text {
  var shown = ""
  for character in text.chars {
    if not unicode.is_default_ignorable(character) { shown.push_char(character) }
  }

  shown
}
