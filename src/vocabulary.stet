// The words that the partner has in this game.
import ./lesson { Form, Lesson, Standing }
import ./lexicon { Word, bare }

pub type Vocabulary {
  pub readonly words: List<Word> = [],

  // The positions of the words that it would have without a list, in the order it would have them.
  pub readonly core: List<Size> = [],

  // The positions of the rest.
  pub readonly listed: Set<Size> = Set(),

  // Where each word is, by its lower case.
  positions: Map<Text, Size> = Map(),

  // The latest lesson on each form that the player has named, by its lower case. A banned form
  // needn't be among the words.
  standings: Map<Text, Standing> = Map(),
}
  claim every at in 0..@words.size { @core.has(at) or @listed.has(at) }

pub fn Vocabulary.new(words: [Word]) -> Vocabulary {
  claim result.words == words

  var vocabulary = Vocabulary {}
  for word in words {
    if vocabulary.position(word.text) is not none { panic("no word is given twice") }
    vocabulary.add(word)
    vocabulary.make_core(vocabulary.words.size - 1)
  }

  vocabulary
}

fn Vocabulary.add(edit self, take word: Word) {
  @positions[bare(word.text)] = @words.size
  @listed.add(@words.size)
  @words.push(word)
}

fn Vocabulary.make_core(edit self, at: Size) {
  if @listed.swap_remove(at) { @core.push(at) }
}

// Adds those that it hasn't heard of, with no kind.
pub fn Vocabulary.add_list(edit self, texts: [Text]) {
  for text in texts {
    if not @has_heard_of(text) { @add(Word.new(text)) }
  }
}

// Finds a word in any case, and with any punctuation around it.
pub fn Vocabulary.position(self, typed: Str) -> Size? { try @positions.get(bare(typed)) }

pub fn Vocabulary.find(self, typed: Str) -> read Word? { @words[try @position(typed)] }

pub fn Vocabulary.has_heard_of(self, typed: Str) -> Bool {
  @positions.has(bare(typed)) or @standings.has(bare(typed))
}

// The forms whose latest lesson gave them this standing, in lower case, sorted.
pub fn Vocabulary.named(self, standing: Standing) -> List<Text> {
  @standings.keys().filter(name => @standings.get(name) == standing).sorted()
}

// A word keeps its position, its spelling, its moods and the uses that it had.
pub fn Vocabulary.teach(edit self, taught: Lesson) {
  for form in taught.forms {
    match taught.standing {
      :learned => @learn(form)
      :banned => @ban(form.text)
    }
  }
}

fn Vocabulary.learn(edit self, form: Form) {
  at = @position(form.text) else @words.size
  if at == @words.size { @add(Word.new(form.text)) }
  @make_core(at)
  if form.role is some(role) { @words[at].add_role(role) }
  @words[at].is_banned = false
  @standings[bare(form.text)] = :learned
}

fn Vocabulary.ban(edit self, text: Str) {
  if @position(text) is some(at) { @words[at].is_banned = true }
  @standings[bare(text)] = :banned
}
