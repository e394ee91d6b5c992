// The words that the partner has in this game.
import ./lesson { Form, Lesson }
import ./lexicon { Word, bare }

pub type Vocabulary {
  pub readonly words: List<Word> = [],

  // Where each word is, by its lower case.
  positions: Map<Text, Size> = Map(),
}

pub fn Vocabulary.new(words: [Word]) -> Vocabulary {
  claim result.words == words

  var vocabulary = Vocabulary {}
  for word in words {
    if vocabulary.position(word.text) is not none { panic("no word is given twice") }
    vocabulary.add(word)
  }

  vocabulary
}

fn Vocabulary.add(edit self, take word: Word) {
  @positions[bare(word.text)] = @words.size
  @words.push(word)
}

// Finds a word in any case, and with any punctuation around it.
pub fn Vocabulary.position(self, typed: Str) -> Size? { try @positions.get(bare(typed)) }

pub fn Vocabulary.find(self, typed: Str) -> read Word? { @words[try @position(typed)] }

pub fn Vocabulary.teach(edit self, taught: Lesson) {
  for form in taught.forms { @learn(form) }
}

// A word keeps its position, its spelling and the uses that it had.
fn Vocabulary.learn(edit self, form: Form) {
  at = @position(form.text) else @words.size
  if at == @words.size { @add(Word.new(form.text)) }
  if form.role is some(role) { @words[at].add_role(role) }
}
