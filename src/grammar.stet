// A small grammar of English verse. It never forbids a word: it prices it, and a lower cost reads
// better.
import ./lexicon { Tense, Number, Object, Role, Word }
import ./punctuation
import ./vocabulary { Vocabulary }

// How far the clause has come.
type Clause =
  | fresh
  | fronted  // It began with a preposition, as in "under the moon".
  | has_subject(Number)
  | has_verb

// What the latest word calls for.
type Wanted =
  | opening
  | determined_noun(Number?)
  | bare_noun
  | object
  | optional_object
  | complement
  | infinitive
  | nothing

// "A" and "an" each ask for a sound.
type Onset = either | vowel | consonant

// All that the grammar remembers of the line so far.
pub type Place { clause: Clause, wanted: Wanted, onset: Onset = :either, previous: Role? = none }

pub data Step { place: Place, cost: F64, needs_comma: Bool = false }

pub fn start() -> Place { Place { clause: :fresh, wanted: :opening } }

const comma_cost = 4.0
const dangling_cost = 12.0

// The cost of ending the line here.
pub fn Place.ending_cost(self) -> F64 {
  if @wanted is not :nothing | :optional_object { return dangling_cost }
  if @clause is :has_verb { 0.0 } else { 1.5 }
}

// Goes on with a word in the given role. If it can't continue the clause, it starts another.
pub fn Place.step(self, word: Str, role: Role) -> Step {
  if @continued(word, role) is some(next) { return next }
  restart = start().continued(word, role) else Step { place: start(), cost: dangling_cost }
  Step { ..restart, cost: @ending_cost() + comma_cost + restart.cost, needs_comma: self != start() }
}

fn Place.continued(self, word: Str, role: Role) -> Step? {
  if @onset is not :either and @onset != onset_of(word) { return none }
  (clause, wanted, cost) = try match @wanted {
    :opening => opening(role)
    :determined_noun(number) => noun_phrase(@clause, number, role)
    :bare_noun => bare_noun_phrase(@clause, role)
    :object => object(@clause, role)
    :optional_object => object(@clause, role) else follower(@clause, role)
    :complement => complement(role)
    :infinitive => if role is :verb(:base, takes) { after_verb(takes, 0.0) } else { none }
    :nothing => follower(@clause, role)
  }

  // Two adjectives or two adverbs in a row soon sound like a list.
  monotony = if @previous == role { 2.0 } else { 0.0 }
  previous = if role is :adjective | :adverb { some(role) } else { none }
  Step {
    place: Place { clause, wanted, onset: onset_after(word), previous },
    cost: cost + monotony,
  }
}

// The clause after a word, what that word calls for, and what it cost.
type Move = (Clause, Wanted, F64)

fn opening(role: Role) -> Move? {
  match role {
    :subject_pronoun(number) => (:has_subject(number), :nothing, 0.0)
    :verb(:base, takes) => after_verb(takes, 1.5)
    :preposition => (:fronted, :object, 1.5)
    :participle => (:fronted, :object, 3.0)
    :adverb | :interjection => (:fresh, :opening, 1.5)
    :determiner(number) => (:fresh, :determined_noun(number), 0.0)
    else => bare_noun_phrase(:fresh, role)
  }
}

fn object(clause: Clause, role: Role) -> Move? {
  match role {
    :object_pronoun => (clause, :nothing, 0.5)
    :determiner(number) => (clause, :determined_noun(number), 0.0)
    else => bare_noun_phrase(clause, role)
  }
}

fn complement(role: Role) -> Move? {
  if role is :adjective | :adverb { return (:has_verb, :nothing, 0.0) }
  if role is :preposition | :participle {
    (:has_verb, :object, 0.5)
  } else {
    object(:has_verb, role)
  }
}

fn noun_phrase(clause: Clause, number: Number?, role: Role) -> Move? {
  match role {
    :adjective => (clause, :determined_noun(number), 0.0)
    :noun(given) if number is none or number == given => after_noun(clause, given, 0.0)
    :mass_noun if number is none => after_noun(clause, :one, 0.0)
    else => none
  }
}

// Verse can get away with "old pond", but "the old pond" is better.
fn bare_noun_phrase(clause: Clause, role: Role) -> Move? {
  match role {
    :adjective => (clause, :bare_noun, 0.0)
    :noun(number) => after_noun(clause, number, if number is :one { 4.0 } else { 0.0 })
    :mass_noun => after_noun(clause, :one, 0.0)
    else => none
  }
}

// What can follow a whole noun phrase or verb phrase.
fn follower(clause: Clause, role: Role) -> Move? {
  match role {
    :preposition => (clause, :object, 0.5)
    :participle => (clause, :object, 3.0)
    :conjunction => (:fresh, :opening, if clause is :has_verb { 0.5 } else { 1.5 })
    :adverb if clause is :has_verb => (clause, :nothing, 0.5)
    else => match clause {
      :has_subject(number) => predicate(number, role)
      :fronted if role is not :verb(_, _) => opening(role)
      else => none
    }
  }
}

fn predicate(subject: Number, role: Role) -> Move? {
  match role {
    :verb(tense, takes) if agrees(subject, tense) => after_verb(takes, 0.0)
    :be(number) if number == subject => (:has_verb, :complement, 0.0)
    :modal => (:has_verb, :infinitive, 0.0)
    else => none
  }
}

table agrees(subject: Number, tense: Tense) -> Bool {
  _                 | :past   => true
  :one              | :with_s => true
  :many or :speaker | :base   => true
  _                 | _       => false
}

fn after_noun(clause: Clause, number: Number, cost: F64) -> Move {
  (if clause is :fresh { :has_subject(number) } else { clause }, :nothing, cost)
}

fn after_verb(takes: Object, cost: F64) -> Move {
  wanted: Wanted = match takes {
    :needed => :object
    :allowed => :optional_object
    :refused => :nothing
  }

  (:has_verb, wanted, cost)
}

fn onset_after(word: Str) -> Onset {
  match word {
    "a" => :consonant
    "an" => :vowel
    else => :either
  }
}

fn onset_of(text: Str) -> Onset {
  word = text.lower_ascii()
  if ["hour", "honest"].any(prefix => word.starts_with(prefix)) { return :vowel }
  if ["uni", "use", "usu", "ewe"].any(prefix => word.starts_with(prefix)) { return :consonant }
  if word.get(0) is some('a' | 'e' | 'i' | 'o' | 'u') { :vowel } else { :consonant }
}

// A word whose kind the partner doesn't know is taken for a name, a noun or an adjective.
const guessed_roles: List<Role> = [:mass_noun, :noun(:one), :adjective]

fn roles_of(word: Word) -> [Role] {
  if word.has_kind() { word.roles } else { guessed_roles }
}

// The roles in which to try laying a word here. A list's words are too many to try every guess.
pub fn Place.roles_to_try(self, word: Word) -> [Role] {
  if word.has_kind() { return word.roles }
  best = guessed_roles.find_min_by(role => @step(word.text, role).cost) else panic("it has guesses")
  guessed_roles[best..best + 1]
}

// Every place that the line may have reached, since a word can have several roles. Each comes with
// how much more it costs than the best reading does.
pub fn readings(line: Str, vocabulary: Vocabulary) -> Map<Place, F64> {
  var places = Map.of_pairs([(start(), 0.0)])
  for typed in line.words() {
    if punctuation.ends_clause(typed) {
      places = Map.of_pairs([(start(), 0.0)])
      continue
    }

    if punctuation.is_mark(typed) { continue }
    word = vocabulary.find(typed) else Word.new(typed.lower_ascii())
    var next = Map<Place, F64>()
    for place, cost in places {
      for role in roles_of(word) {
        step = place.step(word.text, role)
        edit best = next.get_or_insert(step.place, F64.infinity())
        best = min(best, cost + step.cost)
      }
    }

    cheapest = next.values().min() else panic("every word has a role")
    for _, edit cost in next { cost -= cheapest }
    places = next
  }

  places
}
