// Settles whether a heap can be used up, within a budget of work.
import ./balance
import ./letters { Letter, Letters }
import ./lexicon { Word }
import ./phrase { Pick, is_finish, tally }
import ./repeats { Repeats }
import ./taken_back { TakenBack }
import ./vocabulary { Vocabulary }

pub type Outlook =
  | finishable(picks: List<Pick>)
  | dead_end  // Every way was tried.
  | unknown   // The search was cut short.

// A search that gets this many words deep is cut short, so that it can't overflow the stack.
const max_words = 2_000

// The words of a finish hardly ever average more letters than this.
const long_word = 12

// No list of the words that aren't banned, however long, has exactly the heap's letters.
pub spec fn is_hopeless(heap: Letters, words: [Word]) -> Bool {
  every picks: List<Pick> { not is_finish(picks, words, heap) }
}

// What the partner may say about a heap. It's always allowed not to know.
pub spec fn is_truthful(outlook: Outlook, heap: Letters, words: [Word]) -> Bool {
  match outlook {
    :finishable(picks) => is_finish(picks, words, heap)
    :dead_end => is_hopeless(heap, words)
    :unknown => true
  }
}

pub spec fn fits(word: Word, heap: Letters) -> Bool {
  not word.is_banned
    and every letter in 0..26 { word.letters.counts[letter] <= heap.counts[letter] }
}

spec fn has_all_that_fit(among: [Size], words: [Word], heap: Letters) -> Bool {
  every at in 0..words.size {
    if fits(words[at], heap) { among.has(at) }
  }
}

// Returns those of the positions in `among` whose words can be laid from the heap.
pub fn fitting(heap: Letters, words: [Word], among: [Size]) -> List<Size> {
  claim every at in result { at < words.size and fits(words[at], heap) }
  claim every at in among {
    if fits(words[at], heap) { result.has(at) }
  }

  claim if has_all_that_fit(among, words, heap) { has_all_that_fit(result, words, heap) }

  among.filter(at => words[at].is_usable(heap))
}

pub fn positions(words: [Word]) -> List<Size> { List.filled_by(words.size, at => at) }

// A step is one word tried against one heap. A word may be used any number of times.
//
// A list's words would use up the steps, so it first searches just as it would without them.
pub fn find_finish(heap: Letters, vocabulary: Vocabulary, steps: Int) -> Outlook {
  claim is_truthful(result, heap, vocabulary.words)
  claim if find_finish_among(heap, vocabulary.words, vocabulary.core, steps) is :finishable(_) {
    result is :finishable(_)
  }

  words = vocabulary.words
  outlook = find_finish_among(heap, words, vocabulary.core, steps)
  if outlook is :finishable(_) { return outlook }
  listed = fitting(heap, words, vocabulary.listed.keys())
  if listed.is_empty() { return outlook }
  among = fitting(heap, words, vocabulary.core) + listed

  // Even one look through the words shows if there's a letter that none can take.
  budget = if is_out_of_reach(heap, listed, steps) { min(among.size, steps) } else { steps }
  find_finish_among(heap, words, among, budget)
}

// Each word of a finish takes a look through the list, and the steps would run out on the way.
fn is_out_of_reach(heap: Letters, listed: [Size], steps: Int) -> Bool {
  heap.size() / long_word > steps / listed.size
}

// A dead end here is only a true one if no word that fits was left out.
fn find_finish_among(heap: Letters, words: [Word], among: [Size], steps: Int) -> Outlook {
  claim if result is :finishable(_) or has_all_that_fit(among, words, heap) {
    is_truthful(result, heap, words)
  }

  var steps_left = steps, dead_ends = Set<Letters>()
  explore(heap, words, among, max_words, edit steps_left, edit dead_ends)
}

// Every finish has a word with the scarcest letter, so it's enough to try each of those first.
fn explore(
  heap: Letters,
  words: [Word],
  among: [Size],
  words_left: Int,
  edit steps_left: Int,
  edit dead_ends: Set<Letters>,
) -> Outlook {
  spec is_thorough = has_all_that_fit(among, words, heap)
    and every known in old dead_ends { is_hopeless(known, words) }
  claim if is_thorough {
    every known in dead_ends { is_hopeless(known, words) }
  }

  claim if is_thorough or result is :finishable(_) { is_truthful(result, heap, words) }

  if heap.is_empty() { return :finishable([]) }
  if dead_ends.has(heap) { return :dead_end }
  if steps_left < among.size or words_left <= 0 { return :unknown }
  steps_left -= among.size

  usable = fitting(heap, words, among)
  letter = scarcest_letter(heap, words, usable)
  choices = openers(heap, letter, words, usable)
  for tried, at in choices {
    invariant if is_thorough {
      every known in dead_ends { is_hopeless(known, words) }
    }

    invariant if is_thorough {
      every earlier in choices[..tried] { is_hopeless(heap.without(words[earlier].letters), words) }
    }

    rest = heap.without(words[at].letters)
    match explore(rest, words, usable, words_left - 1, edit steps_left, edit dead_ends) {
      :finishable(picks) => return :finishable([Pick { at }] + picks)
      :unknown => return :unknown
      :dead_end => {}
    }
  }

  prove if is_thorough { is_hopeless(heap, words) } by { no_opener_helps(heap, letter, words) }

  dead_ends.add(heap)
  :dead_end
}

// Goes through the heap's finishes, within the same budget, until one makes a new line. It leaves
// out the words that were taken back.
pub fn find_new_finish(
  heap: Letters,
  vocabulary: Vocabulary,
  repeats: Repeats,
  steps: Int,
  taken_back: TakenBack = TakenBack.new(),
) -> List<Pick>? {
  claim if result is some(picks) { is_finish(picks, vocabulary.words, heap) }

  words = vocabulary.words
  core = taken_back.leave_out(fitting(heap, words, vocabulary.core), vocabulary)
  if find_new_finish_among(heap, words, core, repeats, steps) is some(picks) { return picks }
  listed = taken_back.leave_out(fitting(heap, words, vocabulary.listed.keys()), vocabulary)
  if listed.is_empty() or is_out_of_reach(heap, listed, steps) { return none }
  find_new_finish_among(heap, words, core + listed, repeats, steps)
}

// Looks for a finish that makes a new line, with just the words at these positions.
pub fn find_new_finish_among(
  heap: Letters,
  words: [Word],
  among: [Size],
  repeats: Repeats,
  steps: Int,
) -> List<Pick>? {
  var line_search = NewLineSearch { words, repeats, steps_left: steps }
  line_search.explore([], heap, among)
}

type NewLineSearch {
  words: [Word],
  repeats: read Repeats,
  steps_left: Int,
  finishes_met: Int = 0,
  dead_ends: Set<Letters> = Set(),
}

// Like `explore`, it takes the words in one order only. The others are tried once it has them all.
fn NewLineSearch.explore(edit self, taken: [Pick], heap: Letters, among: [Size]) -> List<Pick>? {
  claim identical(@words, old @words)
  claim if result is some(picks) and phrase.is_allowed(taken, @words) {
    phrase.is_allowed(picks, @words) and every letter in 0..26 {
      tally(picks, @words, letter) == tally(taken, @words, letter) + heap.counts[letter]
    }
  }

  if heap.is_empty() {
    @finishes_met += 1
    return @repeats.new_order(taken)
  }

  if @dead_ends.has(heap) or taken.size >= max_words { return none }
  @steps_left -= among.size
  met_before = @finishes_met
  usable = fitting(heap, @words, among)
  for at in openers(heap, scarcest_letter(heap, @words, usable), @words, usable) {
    if @steps_left < 0 { return none }
    rest = heap.without(@words[at].letters)
    if @explore(taken + [Pick { at }], rest, usable) is some(picks) { return picks }
  }

  // A heap that gave only repeats isn't a dead end, since it may give a new line after other words.
  if @finishes_met == met_before { @dead_ends.add(heap) }
  none
}

// A heap is hopeless if every word that could take one of its letters leaves a hopeless heap.
proof fn no_opener_helps(heap: Letters, letter: Letter, words: [Word]) {
  require heap.counts[letter] > 0
  require every word in words {
    if fits(word, heap) and word.letters.counts[letter] > 0 {
      is_hopeless(heap.without(word.letters), words)
    }
  }

  claim is_hopeless(heap, words)

  prove every picks: List<Pick> { not is_finish(picks, words, heap) } by {
    if is_finish(picks, words, heap) {
      spec place = place_of_letter(picks, words, letter)
      spec word = words[picks[place].at]

      // That word is part of the tally, so it fits the heap.
      prove every other in 0..26 {
        tally(picks.without(place), words, other) + word.letters.counts[other]
            == tally(picks, words, other)
          and tally(picks.without(place), words, other) >= 0
      }

      // The other picks would finish what that word leaves, which is ruled out.
      prove is_finish(picks.without(place), words, heap.without(word.letters))
    }
  }
}

// Where among the picks there's a word with the letter.
spec fn place_of_letter(picks: [Pick], words: [Word], letter: Letter) -> Int {
  claim if tally(picks, words, letter) > 0 {
    0 <= result < picks.size
      and picks[result].at < words.size
      and words[picks[result].at].letters.counts[letter] > 0
  }

  last = picks.last() else return 0
  if last.at < words.size and words[last.at].letters.counts[letter] > 0 { return picks.size - 1 }

  place_of_letter(picks[..picks.size - 1], words, letter)
}

// Of the heap's letters, the one that's in the fewest of the usable words.
pub fn scarcest_letter(heap: Letters, words: [Word], usable: [Size]) -> Letter {
  require not heap.is_empty()
  claim heap.counts[result] > 0

  var uses = [0; 26]
  for at in usable {
    for letter in 0..26 { uses[letter] += min(words[at].letters.counts[letter], 1) }
  }

  var scarcest: Letter = 0
  for letter in 0..26 {
    is_scarcer = heap.counts[scarcest] == 0 or uses[letter] < uses[scarcest]
    if heap.counts[letter] > 0 and is_scarcer { scarcest = letter }
  }

  scarcest
}

// The usable words that have the letter, beginning with those that leave the easiest heap.
fn openers(heap: Letters, letter: Letter, words: [Word], usable: [Size]) -> List<Size> {
  claim every at in result { usable.has(at) }
  claim every at in usable {
    if words[at].letters.counts[letter] > 0 { result.has(at) }
  }

  var found = usable.filter(at => words[at].letters.counts[letter] > 0)

  // Unlike `sort_by_int`, this works out each word's key only once.
  found.sort_by(at => {
    balance.strain(heap.without(words[at].letters)).to_int_clamped(0, 1 << 50)
  })

  found
}
