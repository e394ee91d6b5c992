// The partner: what it knows about finishing a heap, and which words it would lay.
import ./letters { Letters, is_spelled_by }
import ./lexicon { Mood, Word }
import ./planner { Plan, Taste }
import ./poem { Poem }
import ./search { Outlook, is_truthful }

pub type Partner {
  pub readonly vocabulary: List<Word>,
  pub mood: Mood,
  search_steps: Int,

  // Each finish that it has spoken of, so that a later search that's cut short can't lose it.
  finishes: Map<Letters, Text> = Map(),

  // Words that the player took back from this line.
  rejected: Set<Text> = Set(),
}
  claim every heap, words in @finishes { is_spelled_by(heap, words.bytes) }

// A word to lay next, and the outlook for the heap that it leaves.
pub data Suggestion { word: Text, outlook: Outlook }

// How many words it will search behind, beyond those that it has plans for.
const max_unplanned = 8

pub const usual_search_steps = 1_000_000

pub fn Partner.new(
  vocabulary: [Word],
  mood: Mood,
  search_steps: Int = usual_search_steps,
) -> Partner {
  Partner { vocabulary, mood, search_steps }
}

// Whatever the partner says about finishing comes from here.
pub fn Partner.outlook(edit self, heap: Letters) -> Outlook {
  claim is_truthful(result, heap, @vocabulary)

  if @finishes.get(heap) is some(words) { return :finishable(words) }
  outlook = search.find_finish(heap, @vocabulary, @search_steps)
  if outlook is :finishable(words) { @remember(words) }
  outlook
}

// A finish is filed under the letters that it really has, so a faulty plan is never looked up.
fn Partner.remember(edit self, words: Str) { @finishes[Letters.of(words)] = words }

pub fn Partner.note_rejection(edit self, word: Str) { @rejected.add(lexicon.bare(word)) }
pub fn Partner.forget_rejections(edit self) { @rejected = Set() }

// The word that it would lay now. It won't lay one that it knows leads to a dead end.
pub fn Partner.choose(edit self, poem: Poem) -> Suggestion? {
  best = try @suggest(poem, 1).first()
  if best.outlook is :dead_end { none } else { best }
}

// Returns up to `wanted` words. Those with a known finish come first, and dead ends last.
pub fn Partner.suggest(edit self, poem: Poem, wanted: Size) -> List<Suggestion> {
  heap = poem.heap()
  var suggestions = List<Suggestion>()
  for word in @candidates(poem) {
    if suggestions.count(found => found.outlook is :finishable(_)) == wanted { break }
    suggestions.push(Suggestion { word, outlook: @outlook(heap.without(Letters.of(word))) })
  }

  suggestions.sort_by(suggestion => gloom(suggestion.outlook))
  suggestions.truncate(wanted)
  suggestions
}

table gloom(outlook: Outlook) -> Int {
  :finishable(_) => 0
  :unknown       => 1
  :dead_end      => 2
}

// Words that fit the heap, with the most appealing first. If a finish is known, one of them begins
// it.
fn Partner.candidates(edit self, poem: Poem) -> List<Text> {
  heap = poem.heap()
  taste = @taste(poem)
  planned = planner.plans(poem.draft, heap, taste, @vocabulary)
  known: List<Plan> = if @outlook(heap) is :finishable(finish) { [split_first(finish)] } else { [] }

  // Two plans can leave the same letters, so the best goes last, to replace the others.
  for plan in reverse planned + known { @adopt(plan) }

  unplanned = planner.next_words(poem.draft, heap, taste, @vocabulary)
  var words = planned.map(plan => plan.word)
  words.extend(unplanned.first_items(max_unplanned))
  words.extend(known.map(plan => plan.word))

  var seen = Set<Text>()
  words.retain(word => seen.add(lexicon.bare(word)))
  words.sort_by(word => @rejected.has(lexicon.bare(word)))
  words
}

fn Partner.adopt(edit self, plan: Plan) {
  @remember(letters.joined(plan.word, plan.rest))
  @remember(plan.rest)
}

fn split_first(finish: Str) -> Plan {
  (word, rest) = finish.trim_prefix(", ").cut(' ')
  Plan { word: word.trim_suffix(","), rest: rest else "" }
}

// A poem shouldn't repeat itself or its title.
fn Partner.taste(self, poem: Poem) -> Taste {
  var stale = copy @rejected
  for line in poem.lines + [poem.original, poem.draft] {
    for word in line.words() { stale.add(lexicon.bare(word)) }
  }

  Taste { mood: @mood, stale }
}
