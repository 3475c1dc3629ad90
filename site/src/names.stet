// People's names: how they're typed, compared, filed and shortened.
import locale
import unicode

// This is how a name is saved, and a phone number too.
pub fn tidy(typed: Str) -> Text { unicode.trim(typed).words().list().join(" ") }

// Names are the same if their keys are. Capitals, apostrophes and the kind or number of spaces
// between words make no difference, but accents do.
pub fn key(name: Str) -> Text {
  spaced = unicode.words(unicode.name_key(name)).join(" ")
  spaced.replace("’", "'").replace("‘", "'").replace("ʼ", "'")
}

// This is for a search that ignores capitals and apostrophes by itself, but not every kind of
// space.
pub fn with_plain_spaces(typed: Str) -> Text {
  unicode.split_where(typed, it => it.is_space()).join(" ")
}

fn last_name(name: Str) -> Str { name.cut_last(' ').1 else name }

// This is what a name is sorted by, as in "Pemberton Ruth Pemberton".
pub fn filing_name(name: Str) -> Text { "{last_name(name)} {name}" }

pub fn initials(name: Str) -> Text {
  if name.has(' ') { initial(name) + initial(last_name(name)) } else { initial(name) }
}

fn initial(word: Str) -> Text {
  for letter in word.chars { return "{letter}" }
  ""
}

// Names can be shortened only if each is two words, and no two have the same first word. If so,
// this returns each one's first name and last name.
fn in_parts(people: [Text]) -> List<(Text, Text)>? {
  var parts = List<(Text, Text)>(), first_names = Set<Text>()
  for name in people {
    [first, last] = unicode.words(name) else return none
    if not first_names.add(key(first)) { return none }
    parts.push((first, last))
  }

  parts
}

// Where it can be, a last name that everyone shares is said once, as in "Ruth and Amos Pemberton".
pub fn together(people: [Text]) -> Text {
  if in_parts(people) is some(parts)
      and parts.last() is some((_, shared))
      and parts.all(((_, last)) => key(last) == key(shared)) {
    return "{locale.list(parts.map(it => it.0))} {shared}"
  }

  locale.list(people)
}

// Returns what to call each of these people, to tell them from the others.
pub fn labels(people: [Text]) -> List<Text> {
  if in_parts(people) is some(parts) { parts.map(it => it.0) } else { people }
}
