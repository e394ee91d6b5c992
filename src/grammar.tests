import ./samples { built_in }

// The cost of the best reading of a whole line.
fn cost_from(place: Place, words: [Str]) -> F64 {
  [first, ..] = words else return place.ending_cost()
  word = built_in.find(first) else panic("{first} isn't in the vocabulary")
  costs = word.roles.map(role => {
    step = place.step(word.text, role)
    step.cost + cost_from(step.place, words[1..])
  })

  costs.min() else panic("every word has a role")
}

fn cost_of(line: Str) -> F64 { cost_from(start(), line.words().list()) }

test "good English costs less than its near miss" {
  (good, bad) = each(
    ("the moon sings", "moon the sings"),
    ("the moon sings", "the moon sing"),
    ("wolves weep", "wolves weeps"),
    ("I am weary", "I is weary"),
    ("an owl wept", "a owl wept"),
    ("an hour", "a hour"),
    ("a unicorn", "an unicorn"),
    ("these wolves", "these wolf"),
    ("she adores me", "she adores"),
    ("she adores me", "me adores she"),
    ("we must go", "we must went"),
    ("the king of rats sings", "the king of rats sing"),
    ("under the moon we sing", "we sing the moon under"),
    ("we sing", "we sing and"),
  )
  expect cost_of(good) < cost_of(bad)
}

test "a word that can't continue the clause starts another, after a comma" {
  expect readings("wolves weep", built_in)
    .all((place, _) => place.step("we", :subject_pronoun(:many)).needs_comma)
  expect readings("wolves", built_in)
    .all((place, _) => not place.step("weep", :verb(:base, :refused)).needs_comma)
}

test "the player's punctuation closes a clause" {
  expect readings("the moon,", built_in) == readings("", built_in)
}

test "a mark isn't read as a word, but it can close a clause" {
  expect readings("( the 101 - moon", built_in) == readings("the moon", built_in)
  expect readings("the moon ;", built_in) == readings("", built_in)
}

table Closer | text: Str {
  quote      | "\""
  apostrophe | "'"
  round      | ")"
  square     | "]"
}

test "closing quotes and brackets don't change how a word or a mark is read" (
  closers: List<Closer>,
) {
  line = each("the moon", "the moon ") + each("", ",", ".", ";", ":", "!", "?", "-", ".-", ".1")
  closed = line + closers.map(closer => closer.text).join("")
  expect readings(closed, built_in) == readings(line, built_in)
}

test "an unknown word can be a subject" {
  expect readings("Zelda", built_in).get(Place { clause: :has_subject(:one), wanted: :nothing })
    == 0.0
}

test "a word of no kind is laid in a role that needs no comma, if it has one" {
  zorb = Word.new("zorb")
  for place, _ in readings(each("", "a", "the", "we adore", "those"), built_in) {
    expect place.roles_to_try(zorb).all(role => not place.step("zorb", role).needs_comma)
  }
}
