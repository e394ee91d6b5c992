// The partner: what it knows about finishing a heap, and which words it would lay.
import ./letters { Letters }
import ./lexicon { Mood, Word }
import ./phrase { Pick, is_finish }
import ./planner { Plan, Taste }
import ./poem { Poem }
import ./search { Outlook, is_truthful }

pub type Partner {
  pub readonly vocabulary: List<Word>,
  pub mood: Mood,
  search_steps: Int,

  // Each finish that it has spoken of, so that a later search that's cut short can't lose it.
  finishes: Map<Letters, List<Pick>> = Map(),

  // Words that the player took back from this line.
  rejected: Set<Text> = Set(),
}
  claim every heap, picks in @finishes { is_finish(picks, @vocabulary, heap) }

// A word to lay next, and the outlook for the heap that it leaves.
pub data Suggestion { pick: Pick, outlook: Outlook }

// How many words it will search behind, beyond those that it has plans for.
const max_unplanned = 8

pub const usual_search_steps = 1_000_000

pub fn Partner.new(
  vocabulary: [Word],
  mood: Mood,
  search_steps: Int = usual_search_steps,
) -> Partner {
  Partner { vocabulary, mood, search_steps }
}

// Whatever the partner says about finishing comes from here.
pub fn Partner.outlook(edit self, heap: Letters) -> Outlook {
  claim is_truthful(result, heap, @vocabulary)

  if @finishes.get(heap) is some(picks) { return :finishable(picks) }
  outlook = search.find_finish(heap, @vocabulary, @search_steps)
  if outlook is :finishable(picks) { @remember(picks) }
  outlook
}

// A finish is filed under the letters that it really has, so a faulty plan is never looked up.
fn Partner.remember(edit self, picks: [Pick]) {
  @finishes[phrase.letters_of(picks, @vocabulary)] = picks
}

pub fn Partner.word(self, pick: Pick) -> read Word { @vocabulary[pick.at] }

pub fn Partner.note_rejection(edit self, word: Str) { @rejected.add(lexicon.bare(word)) }
pub fn Partner.forget_rejections(edit self) { @rejected = Set() }

// The word that it would lay now. It passes in a dead end, and keeps out of one if it can.
pub fn Partner.choose(edit self, poem: Poem) -> Suggestion? {
  heap = poem.heap()
  if @outlook(heap) is :dead_end { return none }
  best = try @suggest(poem, 1).first()
  if best.outlook is not :dead_end { return best }

  // Its favorite words are all dead ends, but the line may not be, so it goes on down the list.
  // Every finish has a word with the scarcest letter, so it's enough to try those.
  unplanned = planner.next_words(poem.draft, heap, @taste(poem), @vocabulary)
  letter = search.scarcest_letter(heap, @vocabulary, unplanned.map(pick => pick.at))
  for pick in unplanned {
    if @word(pick).letters.counts[letter] == 0 { continue }
    other = @weigh(pick, heap)
    if other.outlook is not :dead_end { return other }
  }

  best
}

fn Partner.weigh(edit self, pick: Pick, heap: Letters) -> Suggestion {
  Suggestion { pick, outlook: @outlook(heap.without(@word(pick).letters)) }
}

// Returns up to `wanted` words. Those with a known finish come first, and dead ends last.
pub fn Partner.suggest(edit self, poem: Poem, wanted: Size) -> List<Suggestion> {
  heap = poem.heap()
  var suggestions = List<Suggestion>()
  for pick in @candidates(poem) {
    if suggestions.count(found => found.outlook is :finishable(_)) == wanted { break }
    suggestions.push(@weigh(pick, heap))
  }

  suggestions.sort_by(suggestion => gloom(suggestion.outlook))
  suggestions.truncate(wanted)
  suggestions
}

table gloom(outlook: Outlook) -> Int {
  :finishable(_) => 0
  :unknown       => 1
  :dead_end      => 2
}

// Words that fit the heap, with the most appealing first. If a finish is known, one of them begins
// it.
fn Partner.candidates(edit self, poem: Poem) -> List<Pick> {
  heap = poem.heap()
  taste = @taste(poem)
  planned = planner.plans(poem.draft, heap, taste, @vocabulary)
  var known = List<Plan>()
  if @outlook(heap) is :finishable(picks) and picks.first() is some(first) {
    // It may have been planned to follow other words, so it loses any comma.
    known.push(Plan { first: Pick { at: first.at }, rest: picks[1..] })
  }

  // Two plans can leave the same letters, so the best goes last, to replace the others.
  for plan in reverse planned + known { @adopt(plan) }

  unplanned = planner.next_words(poem.draft, heap, taste, @vocabulary)
  var picks = planned.map(plan => plan.first)
  picks.extend(unplanned.first_items(max_unplanned))
  picks.extend(known.map(plan => plan.first))

  var seen = Set<Size>()
  picks.retain(pick => seen.add(pick.at))
  picks.sort_by(pick => @rejected.has(lexicon.bare(@word(pick).text)))
  picks
}

fn Partner.adopt(edit self, plan: Plan) {
  @remember([plan.first] + plan.rest)
  @remember(plan.rest)
}

// A poem shouldn't repeat itself or its title.
fn Partner.taste(self, poem: Poem) -> Taste {
  var stale = copy @rejected
  for line in poem.lines + [poem.original, poem.draft] {
    for word in line.words() { stale.add(lexicon.bare(word)) }
  }

  Taste { mood: @mood, stale }
}
