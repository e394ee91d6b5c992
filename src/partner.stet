// The partner: what it knows about finishing a heap, and which words it would lay.
// ranking.stet has the order in which it prefers them.
part ranking

import ./lesson { Lesson }
import ./letters { Letters }
import ./lexicon { Mood, Word }
import ./phrase { Pick, is_finish }
import ./planner { Plan, Taste }
import ./poem { Poem }
import ./punctuation
import ./repeats { Repeats }
import ./search { Outlook, fits, is_truthful }
import ./taken_back { TakenBack }
import ./vocabulary { Vocabulary }

pub type Partner {
  pub readonly vocabulary: Vocabulary,
  pub mood: Mood,
  search_steps: Int,

  // Each finish that it has spoken of, so that a later search that's cut short can't lose it.
  finishes: Map<Letters, List<Pick>> = Map(),

  // The words that the player has taken back from each line, by the line's position.
  taken_back: Map<Size, TakenBack> = Map(),
}
  claim every heap, picks in @finishes { is_finish(picks, @vocabulary.words, heap) }
  // Only a lesson or a list changes its words, and nothing else makes it forget a finish.
  claim every method except [teach, add_list] {
    identical(@vocabulary, old @vocabulary)
      and @search_steps == old @search_steps
      and every heap, _ in old @finishes { @finishes.has(heap) }
  }
  // It never forgets a word that was taken back, nor moves one to another line.
  claim every method except [note_taken_back] { identical(@taken_back, old @taken_back) }

// A word to lay next, and the outlook for the heap that it leaves.
pub data Suggestion { pick: Pick, outlook: Outlook }

// It holds a finish of the heap, made of its own words.
pub spec fn Partner.knows_finish(self, heap: Letters) -> Bool { @finishes.has(heap) }

// It still knows a finish wherever the one that it held has no word that's banned now.
pub spec fn Partner.keeps_allowed_finishes(self, before: Partner) -> Bool {
  every heap, picks in before.finishes {
    if phrase.is_allowed(picks, @vocabulary.words) { @knows_finish(heap) }
  }
}

// It holds a finish of the heap, or of what one of its words leaves, or a search finds one.
pub spec fn Partner.can_find_finish(self, heap: Letters) -> Bool {
  @knows_finish(heap)
    or (any at in 0..@vocabulary.words.size { @keeps_finish(Pick { at }, heap) })
    or search.find_finish(heap, @vocabulary, @search_steps) is :finishable(_)
}

// It won't call the heap hopeless, since it holds a finish or its search can't rule one out.
pub spec fn Partner.has_hope(self, heap: Letters) -> Bool {
  @knows_finish(heap) or search.find_finish(heap, @vocabulary, @search_steps) is not :dead_end
}

// The outlook is true, it promises a finish only if the partner holds one, and it hides no dead
// end.
pub spec fn Partner.can_say(self, outlook: Outlook, heap: Letters) -> Bool {
  is_truthful(outlook, heap, @vocabulary.words)
    and (if outlook is :finishable(_) { @knows_finish(heap) })
    and if outlook is :unknown { @has_hope(heap) }
}

pub spec fn can_lay(pick: Pick, heap: Letters, words: [Word]) -> Bool {
  pick.at < words.size and fits(words[pick.at], heap)
}

// The word is one of its own, the heap has its letters, and the outlook is true of what's left.
pub spec fn Partner.can_offer(self, suggestion: Suggestion, heap: Letters) -> Bool {
  can_lay(suggestion.pick, heap, @vocabulary.words)
    and @can_say(suggestion.outlook, heap.without(@vocabulary.words[suggestion.pick.at].letters))
}

spec fn Partner.keeps_finish(self, pick: Pick, heap: Letters) -> Bool {
  can_lay(pick, heap, @vocabulary.words)
    and @knows_finish(heap.without(@vocabulary.words[pick.at].letters))
}

pub spec fn Partner.sees_no_new_line(self, poem: Poem) -> Bool {
  @search_for_new_line(poem) is none
}

spec fn Partner.was_taken_back(self, line: Size, name: Text) -> Bool {
  @taken_back.get(line) is some(from_line) and from_line.names.has(name)
}

// The same words have been taken back from each line.
pub spec fn Partner.keeps_taken_back(self, before: Partner) -> Bool {
  identical(@taken_back, before.taken_back)
}

// That word has now been taken back from the line at that position, and nothing else has changed.
pub spec fn Partner.adds_taken_back(self, line: Int, word: Str, before: Partner) -> Bool {
  every at: Size, name: Text {
    @was_taken_back(at, name)
      == (before.was_taken_back(at, name) or (at == line and name == lexicon.bare(word)))
  }
}

// The word wasn't taken back from this line, or its search finds no new line without such words.
pub spec fn Partner.respects_taken_back(self, pick: Pick, poem: Poem) -> Bool {
  word = @vocabulary.words.get(pick.at) else return true
  not @was_taken_back(poem.lines.size, lexicon.bare(word.text))
    or @search_past_taken_back(poem) is none
}

// That's true of the word, and of all the rest of any finish that it begins.
spec fn Partner.line_respects_taken_back(self, suggestion: Suggestion, poem: Poem) -> Bool {
  @respects_taken_back(suggestion.pick, poem)
    and if suggestion.outlook is :finishable(rest) {
      every pick in rest { @respects_taken_back(pick, poem) }
    }
}

// It holds a finish, and that isn't just one word which would complete a repeat.
pub spec fn Partner.has_finish_to_hint(self, poem: Poem) -> Bool {
  picks = @finishes.get(poem.heap()) else return false
  not poem.heap().is_empty() and not (picks.size == 1 and @completes_repeat(picks[0].at, poem))
}

spec fn Partner.completes_repeat(self, at: Size, poem: Poem) -> Bool {
  @would_repeat([Pick { at }], poem) or @would_repeat([Pick { at, needs_comma: true }], poem)
}

spec fn Partner.can_hint(self, suggestion: Suggestion, poem: Poem) -> Bool {
  @can_offer(suggestion, poem.heap()) and not @would_repeat([suggestion.pick], poem)
}

spec fn Partner.is_hint_with_finish(self, suggestion: Suggestion, poem: Poem) -> Bool {
  suggestion.outlook is :finishable(_) and not @would_repeat([suggestion.pick], poem)
}

// Each search behind a word goes through the whole of any list, so with a long one it can't try
// every word before it passes. With 200,000 words, this allows five more than its favorites.
const last_resort_steps = 1_000_000

pub const usual_search_steps = 1_000_000

pub fn Partner.new(words: [Word], mood: Mood, search_steps: Int = usual_search_steps) -> Partner {
  claim result.vocabulary.words == words

  Partner { vocabulary: Vocabulary.new(words), mood, search_steps }
}

pub fn Partner.knows_word(self, typed: Str) -> Bool { @vocabulary.has_heard_of(typed) }

pub fn Partner.add_list(edit self, texts: [Text]) {
  claim every heap, _ in old @finishes { @finishes.has(heap) }

  @vocabulary.add_list(texts)
}

pub fn Partner.teach(edit self, taught: Lesson) {
  claim @keeps_allowed_finishes(old self)
  claim @vocabulary.has_followed(taught, old @vocabulary)

  @vocabulary.teach(taught)
  @finishes.retain((_, picks) => not phrase.has_banned(picks, @vocabulary.words))
}

// Whatever the partner says about finishing comes from here.
pub fn Partner.outlook(edit self, heap: Letters) -> Outlook {
  claim @can_say(result, heap)
  claim (result is :finishable(_)) == @knows_finish(heap)
  claim (result is :finishable(_)) == (old self).can_find_finish(heap)
  claim if (old self).has_hope(heap) { result is not :dead_end }
  claim if (old @finishes).get(heap) is some(picks) { result == :finishable(picks) }

  if @finishes.get(heap) is some(picks) { return :finishable(picks) }
  var outlook = search.find_finish(heap, @vocabulary, @search_steps)
  if outlook is not :finishable(_) and @finish_one_word_away(heap) is some(picks) {
    outlook = :finishable(picks)
  }

  if outlook is :finishable(picks) { @hold(picks, replacing: :unless_more_guesses) }
  outlook
}

// A word, and then a finish that it holds of what that word leaves, as after a hint or an /undo.
fn Partner.finish_one_word_away(self, heap: Letters) -> List<Pick>? {
  claim if result is some(picks) { is_finish(picks, @vocabulary.words, heap) }
  claim (result is not none)
    == any at in 0..@vocabulary.words.size { @keeps_finish(Pick { at }, heap) }

  for at, word in @vocabulary.words {
    if word.is_usable(heap) and @finishes.get(heap.without(word.letters)) is some(rest) {
      return [Pick { at }] + rest
    }
  }

  none
}

// It holds one finish for each heap, so this says when a new one takes the old one's place.
type Replacing = always | unless_more_guesses

// A finish is filed under the letters that it really has, so a faulty plan is never looked up.
// Words of which one is banned are no finish at all.
fn Partner.hold(edit self, picks: [Pick], replacing: Replacing) {
  claim every heap: Letters {
    if is_finish(picks, @vocabulary.words, heap) { @knows_finish(heap) }
  }

  if phrase.has_banned(picks, @vocabulary.words) { return }
  used = phrase.letters_of(picks, @vocabulary.words)
  if replacing is :unless_more_guesses
      and @finishes.get(used) is some(held)
      and @guesses(held) < @guesses(picks) {
    return
  }

  @finishes[used] = picks
}

// Also holds what follows the first word, for when that's been laid.
fn Partner.hold_with_rest(edit self, picks: [Pick], replacing: Replacing) {
  claim every heap: Letters {
    if is_finish(picks[1..], @vocabulary.words, heap) { @knows_finish(heap) }
  }

  claim every heap: Letters {
    if is_finish(picks, @vocabulary.words, heap) { @keeps_finish(picks[0], heap) }
  }

  @hold(picks, replacing)
  @hold(picks[1..], replacing)
}

fn Partner.guesses(self, picks: [Pick]) -> Int { phrase.guesses(picks, @vocabulary.words) }

pub fn Partner.word(self, pick: Pick) -> read Word { @vocabulary.words[pick.at] }

// A finished line that's all in its own words is a finish of the next line too.
pub fn Partner.note_line(edit self, line: Str) {
  if @finishes.has(Letters.of(line)) { return }
  var picks = List<Pick>()
  for word in line.words() {
    if punctuation.is_mark(word) { continue }
    at = @vocabulary.position(word) else return
    picks.push(Pick { at })
  }

  @hold(picks, replacing: :unless_more_guesses)
}

// The word has been taken back from the poem's line in progress.
pub fn Partner.note_taken_back(edit self, word: Str, poem: Poem) {
  claim @adds_taken_back(poem.lines.size, word, old self)

  @taken_back.get_or_insert(poem.lines.size, TakenBack.new()).add(word)
}

// The words that were taken back from the poem's line in progress.
fn Partner.taken_back_from(self, poem: Poem) -> TakenBack {
  @taken_back.get(poem.lines.size) else TakenBack.new()
}

// The word that it would lay now. It passes in a dead end, and rather than make one. It also passes
// rather than head for a repeat, unless it's asked for a finish that it has promised.
pub fn Partner.choose(edit self, poem: Poem, is_asked: Bool = false) -> Suggestion? {
  claim if result is some(choice) { @can_offer(choice, poem.heap()) }
  claim if result is some(choice) { choice.outlook is not :dead_end }

  // It never spoils a line that it can find a finish for. It passes on one only to avoid a repeat,
  // when its search finds no new line.
  claim if (old self).can_find_finish(poem.heap()) and not poem.heap().is_empty() {
    if result is some(choice) {
      choice.outlook is :finishable(_)
    } else {
      not is_asked
        and not poem.lines.is_empty()
        and @knows_finish(poem.heap())
        and @sees_no_new_line(poem)
    }
  }

  claim if result is some(choice) and @leads_to_repeat(choice, poem) {
    is_asked and (old self).can_find_finish(poem.heap()) and (old self).sees_no_new_line(poem)
  }

  claim if result is some(choice) { @line_respects_taken_back(choice, poem) }

  outlook = @outlook(poem.heap())
  if outlook is :dead_end { return none }
  best = try @best_word(poem)
  choice = @better_line(best, poem) else best
  if @leads_to_repeat(choice, poem) and not (is_asked and outlook is :finishable(_)) { return none }

  // It may not find that line again next turn.
  if choice.outlook is :finishable(rest) { @hold(rest, replacing: :always) }
  choice
}

// Searches for another line, if this one is a repeat or has a word that was taken back. It settles
// for such a word only in place of a repeat.
fn Partner.better_line(self, best: Suggestion, poem: Poem) -> Suggestion? {
  claim if result is some(found) {
    found.outlook is :finishable(_)
      and is_finish(found.picks(), @vocabulary.words, poem.heap())
      and not @leads_to_repeat(found, poem)
  }

  claim if result is none and @leads_to_repeat(best, poem) { @sees_no_new_line(poem) }
  claim @line_respects_taken_back(result else best, poem)

  is_repeat = @leads_to_repeat(best, poem)
  taken_back = @taken_back_from(poem)
  if (is_repeat or taken_back.has_any(best.picks(), @vocabulary.words))
      and @search_past_taken_back(poem) is some(found) {
    return found
  }

  if is_repeat { @search_for_new_line(poem) } else { none }
}

// The tree of repeats only guides the searches. What's laid is checked against the poem itself.
fn Partner.leads_to_repeat(self, suggestion: Suggestion, poem: Poem) -> Bool {
  @would_repeat([suggestion.pick], poem)
    or (suggestion.outlook is :finishable(rest) and @would_repeat([suggestion.pick] + rest, poem))
}

pub fn Partner.would_repeat(self, picks: [Pick], poem: Poem) -> Bool {
  poem.is_repeated_by(phrase.text(picks, @vocabulary.words), picks[0].needs_comma)
}

// Looks for a new line with no word that was taken back. It gives up if none of its own was.
fn Partner.search_past_taken_back(self, poem: Poem) -> Suggestion? {
  taken_back = @taken_back_from(poem)
  if not taken_back.has_word_of(@vocabulary) { return none }
  found = try @search_for_new_line(poem, taken_back)
  if taken_back.has_any(found.picks(), @vocabulary.words) { none } else { found }
}

fn Partner.search_for_new_line(
  self,
  poem: Poem,
  taken_back: TakenBack = TakenBack.new(),
) -> Suggestion? {
  repeats = Repeats.of(poem, @vocabulary)
  picks = try search.find_new_finish(poem.heap(), @vocabulary, repeats, @search_steps, taken_back)
  found = Suggestion { pick: try picks.first(), outlook: :finishable(picks[1..]) }
  if @leads_to_repeat(found, poem) { none } else { found }
}

// The best word that isn't a dead end.
fn Partner.best_word(edit self, poem: Poem) -> Suggestion? {
  claim if result is some(choice) { @can_offer(choice, poem.heap()) }
  claim if result is some(choice) { choice.outlook is not :dead_end }
  claim if (old self).knows_finish(poem.heap()) and not poem.heap().is_empty() {
    result is some(choice) and choice.outlook is :finishable(_)
  }

  heap = poem.heap()
  best = try @rank(poem, 1).first()
  if best.outlook is not :dead_end { return best }

  // Its favorite words are all dead ends, but the line may not be, so it goes on down the list.
  // Every finish has a word with the scarcest letter, so it's enough to try those.
  unplanned = planner.next_words(poem.draft, heap, @taste(poem), @vocabulary)
  letter = search.scarcest_letter(heap, @vocabulary.words, unplanned.map(pick => pick.at))
  var steps_left = last_resort_steps
  for pick in layable(unplanned, heap, @vocabulary.words) {
    if @word(pick).letters.counts[letter] == 0 { continue }
    if steps_left <= 0 { break }
    steps_left -= @vocabulary.listed.size
    outlook = @outlook(heap.without(@word(pick).letters))
    if outlook is not :dead_end { return Suggestion { pick, outlook } }
  }

  none
}

// Returns up to `wanted` words, with the best first, and none that would complete a repeat.
pub fn Partner.suggest(edit self, poem: Poem, wanted: Size) -> List<Suggestion> {
  claim every suggestion in result { @can_offer(suggestion, poem.heap()) }
  claim every suggestion in result { not @would_repeat([suggestion.pick], poem) }

  claim if (old self).has_finish_to_hint(poem) and wanted > 0 {
    result.size > 0 and result[0].outlook is :finishable(_)
  }

  ranked = @rank(poem, wanted)
  var suggestions = @without_repeats(ranked, poem)

  // It holds the first hint's line, which it may not find again, whoever lays the first word.
  if ranked.first() is some(best) and @better_line(best, poem) is some(better) {
    @hold_with_rest(better.picks(), replacing: :always)
    prove @can_hint(better, poem)
    prove every suggestion in suggestions { @can_hint(suggestion, poem) }
    suggestions.retain(other => other.pick.at != better.pick.at)
    suggestions.insert(0, better)
  } else if suggestions.first() is some(first) and first.outlook is :finishable(_) {
    @hold_with_rest(first.picks(), replacing: :always)
  }

  prove every suggestion in suggestions { @can_hint(suggestion, poem) }
  suggestions.truncate(wanted)
  suggestions
}

// Leaves out each word that would complete a repeat.
fn Partner.without_repeats(self, ranked: [Suggestion], poem: Poem) -> List<Suggestion> {
  proved require ranked.sorted((a, b) => gloom(a.outlook) < gloom(b.outlook))
  proved require every suggestion in ranked { @can_offer(suggestion, poem.heap()) }
  claim every suggestion in result { @can_hint(suggestion, poem) }
  claim if any suggestion in ranked { @is_hint_with_finish(suggestion, poem) } {
    result.size > 0 and result[0].outlook is :finishable(_)
  }

  ranked.filter(found => not @would_repeat([found.pick], poem))
}

pub fn Partner.has_word_for(self, heap: Letters) -> Bool {
  @vocabulary.words.any(word => word.is_usable(heap))
}

// The word, and the rest of any finish that it begins.
fn Suggestion.picks(self) -> List<Pick> {
  if @outlook is :finishable(rest) { [@pick] + rest } else { [@pick] }
}
