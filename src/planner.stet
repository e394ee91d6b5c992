// Looks ahead for finishes that read well. It's a beam search, so it can miss a finish, and only
// `search` can say that there's none.
//
// Partial lines wait in buckets by how many letters they leave, and compete only within a bucket.
import ./balance
import ./grammar { Place }
import ./letters { Letters }
import ./lexicon { Mood, Word }
import ./phrase { Pick }
import ./repeats { Repeats, Trail }
import ./search
import ./taken_back { TakenBack }
import ./vocabulary { Vocabulary }

// `stale` has the words that the player has seen enough of, in lower case.
pub data Taste { mood: Mood, stale: Set<Text> = Set(), taken_back: TakenBack = TakenBack.new() }

// A finish that the planner proposes. It has one word at least.
pub type Plan = List<Pick> where not it.is_empty()

const word_cost = 1.5
const reuse_cost = 6.0  // This is for a word that the plan has already.
const stale_cost = 5.0
const guess_cost = 30.0
const mood_reward_per_letter = 0.6

// This outweighs all the other costs of a line together.
const taken_back_cost = 1_000_000.0

// The steps are shared evenly among the buckets, so the beam widens as fewer words fit.
const total_steps = 1_500_000

// The last few letters are the hardest to place, so however long the line, each gets this many.
const endgame_letters = 24
const endgame_steps = 60_000

// Looking ahead takes time for each letter, so above this many the partner goes word by word.
const max_letters = 600

// A heap as short as a name is always planned with the whole of a list.
const name_letters = 30

// How many words with a kind go on a shortlist, and how many without.
const shortlist_share = 1_000

// How many more the search gets, from all over a crowd.
const sample_size = 10_000

// A line that goes one word further than `parent`, which is a position among the visited lines.
type Branch { parent: Size, word: Size, place: Place, needs_comma: Bool, cost: F64, rank: F64 }

// A line whose next words have been tried. It has no branch if it's where the search began.
type Visit { branch: Branch?, heap: Letters, usable: List<Size>, trail: Trail }

type Beam {
  words: [Word],
  pool: Pool,
  visits: List<Visit> = [],
  buckets: Map<Int, List<Branch>> = Map(),
}

// The words that a beam may try, and what each costs, by its position. Only a crowd's pool has a
// shortlist, and then nothing else is tried until the endgame.
type Pool { words: [Word], usable: [Size], costs: List<F64>, shortlist: Shortlist? = none }

// It was drawn up when this many letters were left.
type Shortlist { positions: List<Size>, letters_left: Int }

// A word that was taken back is stale too.
fn Taste.cost(self, word: Word) -> F64 {
  suits_mood = @mood is not :plain and word.moods.has(@mood)
  reward = if suits_mood { mood_reward_per_letter * F64(word.text.size) } else { 0.0 }
  is_taken_back = @taken_back.has(word)
  is_stale = is_taken_back or @stale.has(lexicon.bare(word.text))
  penalty = if is_taken_back { taken_back_cost } else { 0.0 }
  if word.is_glue() {
    return penalty + word_cost / 2.0 + if is_stale { 1.0 } else { 0.0 }
  }

  penalty
    + (if word.has_kind() { word_cost } else { guess_cost })
    + if is_stale { stale_cost } else { -reward }
}

// The same taste, but the words that were taken back are merely stale.
fn Taste.relented(self) -> Taste {
  Taste { mood: @mood, stale: @stale.union(@taken_back.names) }
}

// A long line is tempted to spend its good letters early, and leave the dregs for its end.
fn strain_weight(letters_left: Int) -> F64 { 0.05 + 0.002 * F64(letters_left) }

fn Pool.new(words: [Word], usable: [Size], taste: Taste) -> Pool {
  var costs = List.filled(words.size, 0.0)
  for at in usable { costs[at] = taste.cost(words[at]) }
  Pool { words, usable, costs }
}

// Narrows the pool to the words that would rank best on this heap, apart from their grammar.
fn Pool.draw_shortlist(edit self, heap: Letters) {
  weight = strain_weight(heap.size())
  ranked = search.fitting(heap, @words, @usable).sorted_by(at => {
    @costs[at] + weight * balance.strain(heap.without(@words[at].letters))
  })

  positions = [true, false].flat_map(has_kind => {
    copy ranked.filter(at => @words[at].has_kind() == has_kind).first_items(shortlist_share)
  })

  @shortlist = Shortlist { positions, letters_left: heap.size() }
}

// The heap's awkward letters change as it shrinks, so each third that goes calls for other words.
fn Pool.keep_up_with(edit self, heap: Letters) {
  if @shortlist is some(drawn) and endgame_letters < heap.size() <= drawn.letters_left * 2 / 3 {
    @draw_shortlist(heap)
  }
}

// The words to try on the heap that the pool was made for.
fn Pool.first_words(self) -> [Size] {
  if @shortlist is some(drawn) { drawn.positions } else { @usable }
}

// Where to look for words that fit, once a word after the parent has left this many letters.
fn Pool.words_after(self, parent: Visit, letters_left: Int) -> [Size] {
  if @shortlist is some(drawn) and parent.heap.size() > endgame_letters {
    if letters_left > endgame_letters { drawn.positions } else { @usable }
  } else {
    parent.usable
  }
}

// Starts a search, with a branch for each of the pool's first words.
fn Beam.new(line: Str, heap: Letters, vocabulary: Vocabulary, take pool: Pool) -> Beam {
  root = Visit { branch: none, heap, usable: pool.first_words(), trail: Repeats.start() }
  var beam = Beam { words: vocabulary.words, pool }
  for place, cost in grammar.readings(line, vocabulary) { beam.visit(root, place, cost) }
  beam
}

fn Beam.visit(edit self, take visit: Visit, place: Place, cost_so_far: F64) {
  used = if visit.branch is some(branch) { @path(branch).map(step => step.word) } else { [] }
  size = visit.heap.size()
  for at in visit.usable {
    word = @words[at]
    letters_left = size - word.letters.size()
    strain = balance.strain(visit.heap.without(word.letters))
    reuse = if used.has(at) { reuse_cost } else { 0.0 }
    edit bucket = @buckets.get_or_insert(letters_left, [])
    for role in place.roles_to_try(word) {
      step = place.step(word.text, role)
      ending = if letters_left == 0 { step.place.ending_cost() } else { 0.0 }
      cost = cost_so_far + step.cost + @pool.costs[at] + reuse + ending
      bucket.push(Branch {
        parent: @visits.size,
        word: at,
        place: step.place,
        needs_comma: step.needs_comma,
        cost,
        rank: cost + strain_weight(letters_left) * strain,
      })
    }
  }

  @visits.push(visit)
}

// Visits the bucket's best lines until its steps run out.
//
// A line hides any worse one with the same heap and place, unless it may yet end as a repeat. Then
// the worse one is visited on spare steps, so that it crowds out no other.
fn Beam.advance(edit self, letters_left: Int, steps: Int, repeats: Repeats) {
  var steps_left = steps, spare_steps = steps, seen = Map<(Letters, Place), List<Trail>>()
  for branch in @take_bucket(letters_left) {
    if steps_left <= 0 { return }
    heap = @visits[branch.parent].heap.without(@words[branch.word].letters)
    @pool.keep_up_with(heap)
    parent = @visits[branch.parent]
    among = @pool.words_after(parent, letters_left)
    trail = repeats.follow(parent.trail, branch.word)
    edit better = seen.get_or_insert((heap, branch.place), [])
    if better.is_empty() {
      steps_left -= among.size
    } else {
      if better.has(none) or better.has(trail) or spare_steps <= 0 { continue }
      spare_steps -= among.size
    }

    better.push(trail)
    usable = search.fitting(heap, @words, among)
    @visit(Visit { branch, heap, usable, trail }, branch.place, branch.cost)
  }
}

// Removes a bucket, and returns its lines with the best first.
fn Beam.take_bucket(edit self, letters_left: Int) -> List<Branch> {
  var bucket = @buckets.swap_remove(letters_left) else []
  bucket.sort_by(branch => branch.rank)
  bucket
}

// The branches that lead to this one, from the first word on.
fn Beam.path(self, last: Branch) -> List<Branch> {
  var path: List<Branch> = [last]
  while @visits[path[path.size - 1].parent].branch is some(earlier) { path.push(earlier) }
  path.reversed()
}

fn Branch.pick(self) -> Pick { Pick { at: @word, needs_comma: @needs_comma } }

fn usable_words(heap: Letters, words: [Word]) -> List<Size> {
  search.fitting(heap, words, search.positions(words))
}

// Searches to the end of the line, and returns each new finish that it finds, with the best first.
fn Beam.plans(take self, size: Int, repeats: Repeats) -> List<Plan> {
  for letters_left in reverse 1..size {
    steps = if letters_left <= endgame_letters { endgame_steps } else { total_steps / size }
    @advance(letters_left, steps, repeats)
  }

  var found = List<Plan>()
  for last in @take_bucket(0) {
    picks = @path(last).map(step => step.pick())
    if not repeats.has(picks) { found.push(picks) }
  }

  found
}

// The best new finish that was found for each first word, with the best of those first.
pub fn plans(
  line: Str,
  heap: Letters,
  taste: Taste,
  vocabulary: Vocabulary,
  repeats: Repeats = Repeats.new(),
) -> List<Plan> {
  if heap.size() > max_letters { return [] }
  found = Planner { line, heap, taste, vocabulary, repeats }.plans()
  if not found.is_empty() or taste.taken_back.is_empty() { return found }

  // A word that's put off to the end may no longer fit there, though every finish needs it.
  relented = taste.relented()
  Planner { line, heap, taste: relented, vocabulary, repeats }.plans()
}

// So many words of no kind fit the heap that a bucket hasn't the steps to try them once.
pub fn is_crowded(heap: Letters, vocabulary: Vocabulary) -> Bool {
  heap.size() > name_letters
    and vocabulary.words.count(word => not word.has_kind() and word.is_usable(heap))
      > total_steps / heap.size()
}

// The line that's being planned, and what its plans are judged by.
type Planner {
  line: Str,
  heap: Letters,
  taste: read Taste,
  vocabulary: read Vocabulary,
  repeats: read Repeats,
}

// The words with a kind get a beam to themselves, so that a long list can't crowd them out. Their
// plans come before any that the other words add.
fn Planner.plans(self) -> List<Plan> {
  usable = usable_words(@heap, @vocabulary.words)
  with_kind = usable.filter(at => @vocabulary.words[at].has_kind())
  preferred = @by_beam(@pool(with_kind))
  found = if with_kind.size == usable.size {
    preferred
  } else if is_crowded(@heap, @vocabulary) {
    @or_from_crowd(@or_by_search(preferred, with_kind), usable)
  } else {
    preferred + @by_beam(@pool(usable))
  }

  @one_for_each_first_word(found)
}

fn Planner.pool(self, usable: [Size]) -> Pool { Pool.new(@vocabulary.words, usable, @taste) }

fn Planner.by_beam(self, take pool: Pool) -> List<Plan> {
  Beam.new(@line, @heap, @vocabulary, pool).plans(@heap.size(), @repeats)
}

// Adds a plan if none of these will do. A beam puts off costly words, and may be left with letters
// that they can't take. The search ignores grammar, but takes the awkward letters first.
fn Planner.or_by_search(self, take found: List<Plan>, among: [Size]) -> List<Plan> {
  if @will_do(found) { return found }
  wanted = @taste.taken_back.leave_out(among, @vocabulary)
  picks = search.find_new_finish_among(@heap, @vocabulary.words, wanted, @repeats, total_steps)
  if picks is some(plan) { found.push(plan) }
  found
}

// A crowd takes longer, so its plans are only added if none of these will do.
fn Planner.or_from_crowd(self, take found: List<Plan>, crowd: [Size]) -> List<Plan> {
  if @will_do(found) { return found }
  var pool = @pool(crowd)
  pool.draw_shortlist(@heap)

  // The shortlist's words are much alike, so the search needs others for the line's end.
  sample = crowd.chunks(crowd.size.ceil_div(sample_size)).map(chunk => chunk[0])
  searched = pool.first_words() + sample
  found + @or_by_search(@by_beam(pool), searched)
}

// Keeps each first word's earliest plan, unless only a later one avoids what was taken back.
fn Planner.one_for_each_first_word(self, found: [Plan]) -> List<Plan> {
  var best = Map<Size, Plan>()
  for plan in found {
    if best.get(plan[0].at) is some(earlier)
        and (not @has_taken_back(earlier) or @has_taken_back(plan)) {
      continue
    }

    best[plan[0].at] = plan
  }

  best.values()
}

// One of the plans has no word that was taken back.
fn Planner.will_do(self, found: [Plan]) -> Bool { found.any(plan => not @has_taken_back(plan)) }

fn Planner.has_taken_back(self, plan: Plan) -> Bool {
  @taste.taken_back.has_any(plan, @vocabulary.words)
}

// Every word that could come next, with the best first, judged without looking ahead. Those with no
// kind come last.
pub fn next_words(line: Str, heap: Letters, taste: Taste, vocabulary: Vocabulary) -> List<Pick> {
  usable = usable_words(heap, vocabulary.words)
  beam = Beam.new(line, heap, vocabulary, Pool.new(vocabulary.words, usable, taste))
  var branches = beam.buckets.values().join([]), seen = Set<Size>()
  branches.sort_by(branch => (not vocabulary.words[branch.word].has_kind(), branch.rank))
  var picks = List<Pick>()
  for branch in branches {
    if seen.add(branch.word) { picks.push(branch.pick()) }
  }

  picks
}
