// The words that the partner has in this game.
import ./lesson { Form, Lesson, Standing }
import ./lexicon { Word, bare }

pub type Vocabulary {
  pub readonly words: List<Word> = [],

  // The positions of the words that it would have without a list, in the order it would have them.
  pub readonly core: List<Size> = [],

  // The positions of the rest.
  pub readonly listed: Set<Size> = Set(),

  // Where each word is, by its lower case.
  positions: Map<Text, Size> = Map(),

  // The latest lesson on each form that the player has named, by its lower case. A banned form
  // needn't be among the words.
  standings: Map<Text, Standing> = Map(),
}
  claim every at in 0..@words.size { @core.has(at) or @listed.has(at) }
  claim every at, word in @words { @positions.get(bare(word.text)) == at }
  claim every name, at in @positions { at < @words.size and bare(@words[at].text) == name }
  // The words that the partner won't lay are just those that the player has banned.
  claim every word in @words { word.is_banned == (@standing(bare(word.text)) == :banned) }

pub spec fn Vocabulary.standing(self, name: Str) -> Standing? { @standings.get(name) }

// Each form of the lesson has its standing, and no other word's has changed. One that's learned is
// among the words, and no word has lost its place, spelling, moods or uses.
pub spec fn Vocabulary.has_followed(self, taught: Lesson, before: Vocabulary) -> Bool {
  @has_standings(taught.standing, taught.forms, before) and @keeps_words(before)
}

spec fn Vocabulary.has_standings(
  self,
  standing: Standing,
  forms: [Form],
  before: Vocabulary,
) -> Bool {
  (every form in forms {
    @standing(bare(form.text)) == standing
      and (standing is :banned or @positions.has(bare(form.text)))
  })
    and every name: Text {
      @standing(name) == before.standing(name) or any form in forms { bare(form.text) == name }
    }
}

spec fn Vocabulary.keeps_words(self, before: Vocabulary) -> Bool {
  before.words.size <= @words.size and every at, word in before.words {
    @words[at].text == word.text
      and @words[at].letters == word.letters
      and @words[at].moods == word.moods
      and word.roles.is_prefix_of(@words[at].roles)
  }
}

pub fn Vocabulary.new(words: [Word]) -> Vocabulary {
  require every word in words { not word.is_banned }
  claim result.words == words

  var vocabulary = Vocabulary {}
  for word in words {
    if vocabulary.position(word.text) is not none { panic("no word is given twice") }
    vocabulary.add(word)
    vocabulary.make_core(vocabulary.words.size - 1)
  }

  vocabulary
}

fn Vocabulary.add(edit self, take word: Word) {
  proved require not @positions.has(bare(word.text))
  proved require not word.is_banned and @standing(bare(word.text)) != :banned

  @positions[bare(word.text)] = @words.size
  @listed.add(@words.size)
  @words.push(word)
}

fn Vocabulary.make_core(edit self, at: Size) {
  if @listed.swap_remove(at) { @core.push(at) }
}

// Adds those that it hasn't heard of, with no kind.
pub fn Vocabulary.add_list(edit self, texts: [Text]) {
  claim @keeps_words(old self)
  claim every at, word in old @words { @words[at] == word }
  claim @core == old @core and @standings == old @standings

  for text in texts {
    if not @has_heard_of(text) { @add(Word.new(text)) }
  }
}

// Finds a word in any case, and with any punctuation around it.
pub fn Vocabulary.position(self, typed: Str) -> Size? { try @positions.get(bare(typed)) }

pub fn Vocabulary.find(self, typed: Str) -> read Word? { @words[try @position(typed)] }

pub fn Vocabulary.has_heard_of(self, typed: Str) -> Bool {
  @positions.has(bare(typed)) or @standings.has(bare(typed))
}

// The forms whose latest lesson gave them this standing, in lower case, sorted.
pub fn Vocabulary.named(self, standing: Standing) -> List<Text> {
  @standings.keys().filter(name => @standings.get(name) == standing).sorted()
}

pub fn Vocabulary.teach(edit self, taught: Lesson) {
  claim @has_followed(taught, old self)

  for done, form in taught.forms {
    invariant @has_standings(taught.standing, taught.forms[..done], old self)
    invariant @keeps_words(old self)

    match taught.standing {
      :learned => @learn(form)
      :banned => @set_standing(form.text, :banned)
    }
  }
}

fn Vocabulary.learn(edit self, form: Form) {
  claim @has_standings(:learned, [form], old self) and @keeps_words(old self)

  @set_standing(form.text, :learned)
  at = @position(form.text) else @words.size
  if at == @words.size { @add(Word.new(form.text)) }
  @make_core(at)
  if form.role is some(role) { @words[at].add_role(role) }
}

fn Vocabulary.set_standing(edit self, text: Str, standing: Standing) {
  if @position(text) is some(at) { @words[at].is_banned = standing is :banned }
  @standings[bare(text)] = standing
}
