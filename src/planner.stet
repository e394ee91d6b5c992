// Looks ahead for finishes that read well. It's a beam search, so it can miss a finish, and only
// `search` can say that there's none.
//
// Partial lines wait in buckets by how many letters they leave, and compete only within a bucket.
import ./balance
import ./grammar { Place }
import ./letters { Letters }
import ./lexicon { Mood, Word }
import ./phrase { Pick }
import ./repeats { Repeats, Trail }
import ./search
import ./taken_back { TakenBack }
import ./vocabulary { Vocabulary }

// `stale` has the words that the player has seen enough of, in lower case.
pub data Taste { mood: Mood, stale: Set<Text> = Set(), taken_back: TakenBack = TakenBack.new() }

// A finish that the planner proposes. It has one word at least.
pub type Plan = List<Pick> where not it.is_empty()

const word_cost = 1.5
const reuse_cost = 6.0  // This is for a word that the plan has already.
const stale_cost = 5.0
const guess_cost = 30.0
const mood_reward_per_letter = 0.6

// This outweighs all the other costs of a line together.
const taken_back_cost = 1_000_000.0

// The steps are shared evenly among the buckets, so the beam widens as fewer words fit.
const total_steps = 1_500_000

// The last few letters are the hardest to place, so however long the line, each gets this many.
const endgame_letters = 24
const endgame_steps = 60_000

// Looking ahead takes time for each letter, so above this many the partner goes word by word.
const max_letters = 600

// A heap as short as a name is always planned with the whole of a list.
const name_letters = 30

// How many words with a kind go on a shortlist, and how many without.
const shortlist_share = 1_000

// How many more the search gets, from all over a crowd.
const sample_size = 10_000

// A line that goes one word further than `parent`, which is a position among the visited lines.
type Branch { parent: Size, word: Size, place: Place, needs_comma: Bool, cost: F64, rank: F64 }

// A line whose next words have been tried. It has no branch if it's where the search began.
type Visit { branch: Branch?, heap: Letters, usable: List<Size>, trail: Trail }

type Beam {
  words: [Word],
  taste: read Taste,
  word_costs: List<F64>,
  visits: List<Visit> = [],
  buckets: Map<Int, List<Branch>> = Map(),
  crowd: Crowd? = none,
}

// More words than a bucket has steps for. Until the endgame, only those on a shortlist are tried.
// It was drawn up when this many letters were left.
type Crowd { words: List<Size>, shortlist: List<Size>, letters_left: Int }

// A word that was taken back is stale too.
fn Taste.cost(self, word: Word) -> F64 {
  suits_mood = @mood is not :plain and word.moods.has(@mood)
  reward = if suits_mood { mood_reward_per_letter * F64(word.text.size) } else { 0.0 }
  is_taken_back = @taken_back.has(word)
  is_stale = is_taken_back or @stale.has(lexicon.bare(word.text))
  penalty = if is_taken_back { taken_back_cost } else { 0.0 }
  if word.is_glue() {
    return penalty + word_cost / 2.0 + if is_stale { 1.0 } else { 0.0 }
  }

  penalty
    + (if word.has_kind() { word_cost } else { guess_cost })
    + if is_stale { stale_cost } else { -reward }
}

// The same taste, but the words that were taken back are merely stale.
fn Taste.relented(self) -> Taste {
  Taste { mood: @mood, stale: @stale.union(@taken_back.names) }
}

// A long line is tempted to spend its good letters early, and leave the dregs for its end.
fn strain_weight(letters_left: Int) -> F64 { 0.05 + 0.002 * F64(letters_left) }

// Starts a search, with a branch for each of the usable words, or a shortlist of a crowd.
fn Beam.new(
  line: Str,
  heap: Letters,
  taste: Taste,
  vocabulary: Vocabulary,
  usable: [Size],
  is_crowd: Bool = false,
) -> Beam {
  words = vocabulary.words
  var beam = Beam { words, taste, word_costs: List.filled(words.size, 0.0) }
  for at in usable { beam.word_costs[at] = taste.cost(words[at]) }
  first = if is_crowd { beam.shortlist(heap, usable) } else { copy usable }
  if is_crowd {
    beam.crowd = Crowd { words: usable, shortlist: first, letters_left: heap.size() }
  }

  for place, cost in grammar.readings(line, vocabulary) {
    beam.visit(Visit { branch: none, heap, usable: first, trail: Repeats.start() }, place, cost)
  }

  beam
}

// The words that would rank best on this heap, apart from their grammar.
fn Beam.shortlist(self, heap: Letters, among: [Size]) -> List<Size> {
  weight = strain_weight(heap.size())
  ranked = search.fitting(heap, @words, among).sorted_by(at => {
    @word_costs[at] + weight * balance.strain(heap.without(@words[at].letters))
  })

  [true, false].flat_map(has_kind => {
    copy ranked.filter(at => @words[at].has_kind() == has_kind).first_items(shortlist_share)
  })
}

// The heap's awkward letters change as it shrinks, so each third that goes calls for other words.
fn Beam.renew_shortlist(edit self, heap: Letters) {
  size = heap.size()
  if @crowd is some(crowd) and endgame_letters < size <= crowd.letters_left * 2 / 3 {
    shortlist = @shortlist(heap, crowd.words)
    @crowd = Crowd { words: crowd.words, shortlist, letters_left: size }
  }
}

// Where to look for words that fit, once a word after the parent has left this many letters.
fn Beam.words_after(self, parent: Visit, letters_left: Int) -> [Size] {
  if @crowd is some(crowd) and parent.heap.size() > endgame_letters {
    if letters_left > endgame_letters { crowd.shortlist } else { crowd.words }
  } else {
    parent.usable
  }
}

fn Beam.visit(edit self, take visit: Visit, place: Place, cost_so_far: F64) {
  used = if visit.branch is some(branch) { @path(branch).map(step => step.word) } else { [] }
  size = visit.heap.size()
  for at in visit.usable {
    word = @words[at]
    letters_left = size - word.letters.size()
    strain = balance.strain(visit.heap.without(word.letters))
    reuse = if used.has(at) { reuse_cost } else { 0.0 }
    edit bucket = @buckets.get_or_insert(letters_left, [])
    for role in place.roles_to_try(word) {
      step = place.step(word.text, role)
      ending = if letters_left == 0 { step.place.ending_cost() } else { 0.0 }
      cost = cost_so_far + step.cost + @word_costs[at] + reuse + ending
      bucket.push(Branch {
        parent: @visits.size,
        word: at,
        place: step.place,
        needs_comma: step.needs_comma,
        cost,
        rank: cost + strain_weight(letters_left) * strain,
      })
    }
  }

  @visits.push(visit)
}

// Visits the bucket's best lines until its steps run out.
//
// A line hides any worse one with the same heap and place, unless it may yet end as a repeat. Then
// the worse one is visited on spare steps, so that it crowds out no other.
fn Beam.advance(edit self, letters_left: Int, steps: Int, repeats: Repeats) {
  var steps_left = steps, spare_steps = steps, seen = Map<(Letters, Place), List<Trail>>()
  for branch in @take_bucket(letters_left) {
    if steps_left <= 0 { return }
    heap = @visits[branch.parent].heap.without(@words[branch.word].letters)
    @renew_shortlist(heap)
    parent = @visits[branch.parent]
    among = @words_after(parent, letters_left)
    trail = repeats.follow(parent.trail, branch.word)
    edit better = seen.get_or_insert((heap, branch.place), [])
    if better.is_empty() {
      steps_left -= among.size
    } else {
      if better.has(none) or better.has(trail) or spare_steps <= 0 { continue }
      spare_steps -= among.size
    }

    better.push(trail)
    usable = search.fitting(heap, @words, among)
    @visit(Visit { branch, heap, usable, trail }, branch.place, branch.cost)
  }
}

// Removes a bucket, and returns its lines with the best first.
fn Beam.take_bucket(edit self, letters_left: Int) -> List<Branch> {
  var bucket = @buckets.swap_remove(letters_left) else []
  bucket.sort_by(branch => branch.rank)
  bucket
}

// The branches that lead to this one, from the first word on.
fn Beam.path(self, last: Branch) -> List<Branch> {
  var path: List<Branch> = [last]
  while @visits[path[path.size - 1].parent].branch is some(earlier) { path.push(earlier) }
  path.reversed()
}

fn Branch.pick(self) -> Pick { Pick { at: @word, needs_comma: @needs_comma } }

fn usable_words(heap: Letters, words: [Word]) -> List<Size> {
  search.fitting(heap, words, search.positions(words))
}

// The best new finish that was found for each first word, with the best of those first.
pub fn plans(
  line: Str,
  heap: Letters,
  taste: Taste,
  vocabulary: Vocabulary,
  repeats: Repeats = Repeats.new(),
) -> List<Plan> {
  if heap.size() > max_letters { return [] }
  found = search_plans(line, heap, taste, vocabulary, repeats)
  if not found.is_empty() or taste.taken_back.is_empty() { return found }

  // A word that's put off to the end may no longer fit there, though every finish needs it.
  search_plans(line, heap, taste.relented(), vocabulary, repeats)
}

// So many words of no kind fit the heap that a bucket hasn't the steps to try them once.
pub fn is_crowded(heap: Letters, vocabulary: Vocabulary) -> Bool {
  heap.size() > name_letters
    and vocabulary.words.count(word => not word.has_kind() and word.is_usable(heap))
      > total_steps / heap.size()
}

fn search_plans(
  line: Str,
  heap: Letters,
  taste: Taste,
  vocabulary: Vocabulary,
  repeats: Repeats,
) -> List<Plan> {
  usable = usable_words(heap, vocabulary.words)

  // The words with a kind get a search to themselves, so that a long list can't crowd them out.
  with_kind = usable.filter(at => vocabulary.words[at].has_kind())
  var best = Map<Size, Plan>()
  Beam.new(line, heap, taste, vocabulary, with_kind).add_plans(heap.size(), repeats, edit best)
  if with_kind.size == usable.size { return best.values() }
  if not is_crowded(heap, vocabulary) {
    Beam.new(line, heap, taste, vocabulary, usable).add_plans(heap.size(), repeats, edit best)
    return best.values()
  }

  // A crowd takes longer, so it's only tried when the words with a kind won't do.
  words = vocabulary.words
  taste.fall_back_on_search(heap, words, with_kind, repeats, edit best)
  if taste.accepts_any(best, words) { return best.values() }
  beam = Beam.new(line, heap, taste, vocabulary, usable, is_crowd: true)
  shortlist = beam.visits[0].usable
  beam.add_plans(heap.size(), repeats, edit best)

  // The shortlist's words are much alike, so the search needs others for the line's end.
  sample = usable.chunks(usable.size.ceil_div(sample_size)).map(chunk => chunk[0])
  taste.fall_back_on_search(heap, words, shortlist + sample, repeats, edit best)
  best.values()
}

// Adds a plan if there's none that it accepts. A beam puts off costly words, and may be left with
// letters that they can't take. The search ignores grammar, but takes the awkward letters first.
fn Taste.fall_back_on_search(
  self,
  heap: Letters,
  words: [Word],
  among: [Size],
  repeats: Repeats,
  edit best: Map<Size, Plan>,
) {
  if @accepts_any(best, words) { return }
  wanted = among.filter(at => not @taken_back.has(words[at]))
  picks = search.find_new_finish_among(heap, words, wanted, repeats, total_steps) else return
  best[picks[0].at] = picks
}

fn Taste.accepts_any(self, best: Map<Size, Plan>, words: [Word]) -> Bool {
  best.any((_, plan) => not @taken_back.has_any(plan, words))
}

// Searches to the end of the line, and adds a plan for each first word that has none yet, or only
// one with a word that was taken back.
fn Beam.add_plans(take self, size: Int, repeats: Repeats, edit best: Map<Size, Plan>) {
  for letters_left in reverse 1..size {
    steps = if letters_left <= endgame_letters { endgame_steps } else { total_steps / size }
    @advance(letters_left, steps, repeats)
  }

  for last in @take_bucket(0) {
    picks = @path(last).map(step => step.pick())
    if best.get(picks[0].at) is some(held)
        and (not @taste.taken_back.has_any(held, @words)
          or @taste.taken_back.has_any(picks, @words)) {
      continue
    }

    if not repeats.has(picks) { best[picks[0].at] = picks }
  }
}

// Every word that could come next, with the best first, judged without looking ahead. Those with no
// kind come last.
pub fn next_words(line: Str, heap: Letters, taste: Taste, vocabulary: Vocabulary) -> List<Pick> {
  beam = Beam.new(line, heap, taste, vocabulary, usable_words(heap, vocabulary.words))
  var branches = beam.buckets.values().join([]), seen = Set<Size>()
  branches.sort_by(branch => (not vocabulary.words[branch.word].has_kind(), branch.rank))
  var words = List<Pick>()
  for branch in branches {
    if not seen.has(branch.word) { words.push(branch.pick()) }
    seen.add(branch.word)
  }

  words
}
