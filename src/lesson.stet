// Reads the words of a /learn or a /ban, once they've been respelled.
import ./lexicon { Role }

// A word that's named, or one of its endings. It has no role if no kind was given.
pub data Form { text: Text, role: Role? = none }

pub table Standing | command: Str {
  learned          | "/learn"
  banned           | "/ban"
}

// `line` is the command that gives this lesson again.
pub data Lesson { standing: Standing, forms: List<Form>, line: Text }

pub type Flaw = no_words | not_a_word(Text)

// An entry's parts are its word, and then any irregular forms, as in "begin/began/beginning".
table Kind  | max_parts: Int {
  noun      | 2
  verb      | 3
  adjective | 1
  adverb    | 1
}

pub fn parse(standing: Standing, text: Str) -> Lesson {
  entries = text.words().list()
  kind = kind_named(entries.first() else "")
  var forms = List<Form>()
  for entry in entries[if kind is none { 0 } else { 1 }..] {
    forms.extend(forms_of(entry, kind) else fail Flaw.not_a_word(entry))
  }

  if forms.is_empty() { fail Flaw.no_words }
  Lesson { standing, forms, line: "{standing.command} {text}" }
}

fn kind_named(label: Str) -> Kind? { Kind.from_name((try label.strip_suffix(":")).lower_ascii()) }

// Letters, perhaps with single apostrophes or hyphens between them.
pub fn is_word(text: Str) -> Bool {
  var is_after_letter = false
  for byte in text.bytes {
    if not byte.is_letter() and not (is_after_letter and byte is '\'' | '-') { return false }
    is_after_letter = byte.is_letter()
  }

  is_after_letter
}

fn forms_of(entry: Str, kind: Kind?) -> List<Form>? {
  parts = entry.split('/').list()
  if parts.size > (kind?.max_parts else 1) or not parts.all(is_word) { return none }
  given = kind else return [Form { text: entry }]
  lexicon.forms(given.name, entry.lower_ascii())
    .map(((text, role)) => Form { text: with_capitals(text, parts), role })
}

// The rules for endings only know lower case, so this puts back the capitals that were typed.
fn with_capitals(form: Str, parts: [Str]) -> Text {
  if parts.first_where(part => part.equals_no_case_ascii(form)) is some(typed) { return typed }
  var stem = parts[0]
  while not form.starts_with(stem.lower_ascii()) { stem = stem[..stem.size - 1] }
  stem + form[stem.size..]
}

// Each form once, in lower case, sorted.
pub fn Lesson.names(self) -> List<Text> {
  Set.of(@forms.map(form => lexicon.bare(form.text))).keys().sorted()
}
