// The words that the player has taken back from one line.
import ./lexicon { Word, bare }
import ./phrase { Pick }
import ./vocabulary { Vocabulary }

// They're kept by name and not by position, since the partner may only learn one later. A name is
// in lower case, without the punctuation around it.
pub type TakenBack { pub readonly names: Set<Text> = Set() }

pub fn TakenBack.new() -> TakenBack { TakenBack {} }

pub fn TakenBack.add(edit self, typed: Str) { @names.add(bare(typed)) }

pub fn TakenBack.is_empty(self) -> Bool { @names.is_empty() }

pub fn TakenBack.has(self, word: Word) -> Bool { not @is_empty() and @names.has(bare(word.text)) }

pub fn TakenBack.has_any(self, picks: [Pick], words: [Word]) -> Bool {
  picks.any(pick => @has(words[pick.at]))
}

pub fn TakenBack.has_word_of(self, vocabulary: Vocabulary) -> Bool {
  @names.any(name => vocabulary.position(name) is not none)
}

// Returns the other positions. There may be a whole list's, so it doesn't look at each one's word.
pub fn TakenBack.leave_out(self, among: [Size], vocabulary: Vocabulary) -> List<Size> {
  left_out = Set.of(@names.filter_map(name => vocabulary.position(name)))
  among.filter(at => not left_out.has(at))
}

test "a word counts in any case and with any punctuation, but two that are joined don't" {
  vocabulary = Vocabulary.new(["cat", "dog", "I'm"].map(text => Word.new(text)))
  var taken_back = TakenBack.new()
  for typed in ["cat,dog", "cat--dog", "-"] { taken_back.add(typed) }
  expect not taken_back.has_word_of(vocabulary)
  for typed in ["\"Cat,", "i'M"] { taken_back.add(typed) }
  expect taken_back.has_word_of(vocabulary)
  expect vocabulary.words.map(word => taken_back.has(word)) == [true, false, true]
  expect taken_back.leave_out([2, 1, 0], vocabulary) == [1]
}
