// The partner's vocabulary, which is read from words/ when the program is built.
//
// Each file there is named for a mood, and each of its lines is a kind and some words, as in
// "noun: star wolf/wolves". An irregular verb is written "sing/sang", or "begin/began/beginning".
import ./inflect
import ./letters { Letters }

pub table Mood | description: Str {
  plain        | "no leaning at all"
  tender       | "hearts and lullabies"
  dark         | "graves and grief"
  merry        | "feasts and fiddles"
  wild         | "wolves and weather"
  dreamy       | "moons and mirrors"
}

// What a verb has to agree with. `speaker` is for "I".
pub type Number = one | many | speaker

pub type Tense = base | with_s | past
pub type Object = needed | allowed | refused

pub type Role =
  | determiner(Number?)
  | adjective
  | noun(Number)
  | mass_noun
  | subject_pronoun(Number)
  | object_pronoun
  | verb(Tense, Object)
  | be(Number)
  | modal
  | adverb
  | preposition
  | participle
  | conjunction
  | interjection

pub type Word {
  pub readonly text: Text,
  pub readonly letters: Letters,
  pub readonly roles: List<Role> = [],
  pub readonly moods: List<Mood> = [],
  pub is_banned: Bool = false,
} where letters == Letters.of(text) and not letters.is_empty()

pub fn Word.new(text: Str) -> Word { Word { text, letters: Letters.of(text) } }

pub fn Word.add_role(edit self, role: Role) { @roles.push_unique(role) }

pub fn Word.has_kind(self) -> Bool { not @roles.is_empty() }

// The partner may lay it, and the heap has its letters.
pub fn Word.is_usable(self, heap: Letters) -> Bool { not @is_banned and heap.covers(@letters) }

// Whether it's one of the small words that hold a sentence together.
pub fn Word.is_glue(self) -> Bool {
  @roles.any(role => {
    role is :determiner(_)
      | :subject_pronoun(_)
      | :object_pronoun
      | :be(_)
      | :preposition
      | :conjunction
  })
}

const files = embed "../words/"

pub const words: List<Word> = read_files()

// A word in lower case, without the punctuation around it.
pub fn bare(typed: Str) -> Text { typed.trim_chars(punctuation).lower_ascii() }

const punctuation = ascii_set_where(byte => not byte.is_letter())

fn read_files() -> List<Word> {
  var by_text = Map<Text, Word>()
  for (name, bytes) in files {
    mood = Mood.from_name(name.trim_suffix(".txt")) else panic("{name} isn't named for a mood")
    for line in bytes.utf8_lossy().lines() {
      if line.is_blank() { continue }
      (kind, some(entries)) = line.cut(':') else panic("a line of {name} has no kind")
      for entry in entries.words() {
        for (text, role) in forms(kind, entry) {
          edit word = by_text.get_or_insert(text, Word.new(text))
          word.add_role(role)
          word.moods.push_unique(mood)
        }
      }
    }
  }

  by_text.values()
}

pub fn forms(kind: Str, entry: Str) -> List<(Text, Role)> {
  parts = entry.split('/').map(part => "{part}")
  match kind {
    "noun" => [(parts[0], :noun(:one)), (parts.get(1) else inflect.with_s(entry), :noun(:many))]
    "verb" => verb_forms(parts, :allowed)
    "transitive" => verb_forms(parts, :needed)
    "intransitive" => verb_forms(parts, :refused)
    else => [(entry, fixed_role(kind) else panic("{kind} isn't a kind of word"))]
  }
}

fn verb_forms(parts: [Text], object: Object) -> List<(Text, Role)> {
  base = parts[0]
  third = if base.ends_with("o") and not base.ends_with("oo") {
    "{base}es"
  } else {
    inflect.with_s(base)
  }

  // "Falling" describes a noun, while "making" leads on to one, as a preposition does.
  ing_role: Role = if object is :needed { :participle } else { :adjective }
  [
    (base, :verb(:base, object)),
    (third, :verb(:with_s, object)),
    (parts.get(1) else inflect.with_ed(base), :verb(:past, object)),
    (parts.get(2) else inflect.with_ing(base), ing_role),
  ]
}

// The kinds of word that take no endings.
table fixed_role(kind: Str) -> Role? {
  "determiner"      => :determiner(none)
  "determiner one"  => :determiner(:one)
  "determiner many" => :determiner(:many)
  "adjective"       => :adjective
  "mass"            => :mass_noun
  "plural"          => :noun(:many)
  "subject one"     => :subject_pronoun(:one)
  "subject many"    => :subject_pronoun(:many)
  "subject speaker" => :subject_pronoun(:speaker)
  "object"          => :object_pronoun
  "have"            => :verb(:base, :needed)
  "has"             => :verb(:with_s, :needed)
  "had"             => :verb(:past, :needed)
  "be one"          => :be(:one)
  "be many"         => :be(:many)
  "be speaker"      => :be(:speaker)
  "modal"           => :modal
  "adverb"          => :adverb
  "preposition"     => :preposition
  "conjunction"     => :conjunction
  "interjection"    => :interjection
  else              => none
}
