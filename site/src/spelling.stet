// When two names are the same, though they were typed differently.
import unicode

// Names are the same if their keys are. Capitals, apostrophes and the kind or number of spaces
// between words make no difference, but accents do.
pub fn key(name: Str) -> Text {
  spaced = unicode.words(unicode.name_key(name)).join(" ")
  spaced.replace("’", "'").replace("‘", "'").replace("ʼ", "'")
}
