// Settles whether a heap can be used up, within a budget of work.
import ./balance
import ./letters { Letter, Letters }
import ./lexicon { Word }

pub type Outlook =
  | finishable(words: Text)
  | dead_end  // Every way was tried.
  | unknown   // The search was cut short.

// A search that gets this many words deep is cut short, so that it can't overflow the stack.
const max_words = 2_000

// Returns those of the positions in `among` whose words can be spelled from the heap.
pub fn fitting(heap: Letters, vocabulary: [Word], among: [Size]) -> List<Size> {
  among.filter(at => heap.covers(vocabulary[at].letters))
}

pub fn positions(vocabulary: [Word]) -> List<Size> { List.filled_by(vocabulary.size, at => at) }

// A step is one word tried against one heap. A word may be used any number of times.
pub fn find_finish(heap: Letters, vocabulary: [Word], steps: Int) -> Outlook {
  var steps_left = steps, dead_ends = Set<Letters>()
  explore(heap, vocabulary, positions(vocabulary), max_words, edit steps_left, edit dead_ends)
}

// Every finish has a word with the scarcest letter, so it's enough to try each of those first.
fn explore(
  heap: Letters,
  vocabulary: [Word],
  among: [Size],
  words_left: Int,
  edit steps_left: Int,
  edit dead_ends: Set<Letters>,
) -> Outlook {
  if heap.is_empty() { return :finishable("") }
  if dead_ends.has(heap) { return :dead_end }
  if steps_left < among.size or words_left <= 0 { return :unknown }
  steps_left -= among.size

  usable = fitting(heap, vocabulary, among)
  for at in openers(heap, scarcest_letter(heap, vocabulary, usable), vocabulary, usable) {
    word = vocabulary[at]
    rest = heap.without(word.letters)
    match explore(rest, vocabulary, usable, words_left - 1, edit steps_left, edit dead_ends) {
      :finishable(words) => return :finishable(letters.joined(word.text, words))
      :unknown => return :unknown
      :dead_end => {}
    }
  }

  dead_ends.add(heap)
  :dead_end
}

// Of the heap's letters, the one that's in the fewest of the usable words.
fn scarcest_letter(heap: Letters, vocabulary: [Word], usable: [Size]) -> Letter {
  require not heap.is_empty()

  var uses = [0; 26]
  for at in usable {
    for letter in 0..26 {
      uses[letter] += min(vocabulary[at].letters.counts[letter], 1)
    }
  }

  var scarcest: Letter = 0
  for letter in 0..26 {
    is_scarcer = heap.counts[scarcest] == 0 or uses[letter] < uses[scarcest]
    if heap.counts[letter] > 0 and is_scarcer { scarcest = letter }
  }

  scarcest
}

// The usable words that have the letter, beginning with those that leave the easiest heap.
fn openers(heap: Letters, letter: Letter, vocabulary: [Word], usable: [Size]) -> List<Size> {
  var found = usable.filter(at => vocabulary[at].letters.counts[letter] > 0)
  found.sort_by_int(at => {
    balance.strain(heap.without(vocabulary[at].letters)).to_int_clamped(0, 1 << 50)
  })

  found
}
