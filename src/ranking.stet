// How the partner ranks the words that it might lay next.
part of partner

// How many words it will search behind, beyond those that it has plans for.
const max_unplanned = 8

// The order of the partner's preferences. It compares these from the top down, and less is better.
// Words that tie stay in the order of `candidates`, which follows its taste.
type Drawbacks {
  gloom: Int,           // A known finish is best, and a dead end is worst.
  flaws: Flaws,         // These are of the word together with any finish that it begins.
  is_taken_back: Bool,  // The word itself was taken back, and not just one that follows it.
  guesses: Int,         // How many of the word and its finish have no kind.
}

// What's wrong with a run of words. A repeat is worse than a word that was taken back.
type Flaws { is_repeat: Bool, has_taken_back: Bool }

Drawbacks is Ordered
Flaws is Ordered

const no_flaws = Flaws { is_repeat: false, has_taken_back: false }

table gloom(outlook: Outlook) -> Int {
  :finishable(_) => 0
  :unknown       => 1
  :dead_end      => 2
}

// A word will do if it has no flaw and isn't a dead end.
type Weighed { suggestion: Suggestion, drawbacks: Drawbacks, will_do: Bool }

// No other word could rank above it.
fn Weighed.is_ideal(self) -> Bool {
  @will_do and @suggestion.outlook is :finishable(_) and @drawbacks.guesses == 0
}

// Plans the line, weighs enough words to choose `wanted`, and returns them with the best first.
fn Partner.rank(edit self, poem: Poem, wanted: Size) -> List<Suggestion> {
  claim every suggestion in result { @can_offer(suggestion, poem.heap()) }
  claim if (old self).knows_finish(poem.heap()) and not poem.heap().is_empty() and wanted > 0 {
    result.size > 0 and result[0].outlook is :finishable(_)
  }

  claim result.sorted((a, b) => gloom(a.outlook) < gloom(b.outlook))
  claim if (old self).has_finish_to_hint(poem) and wanted > 0 {
    any suggestion in result { @is_hint_with_finish(suggestion, poem) }
  }

  repeats = Repeats.of(poem, @vocabulary)
  taste = @taste(poem)
  planned = planner.plans(poem.draft, poem.heap(), taste, @vocabulary, repeats)
  known = @known_plan(poem, repeats)
  var plans = copy planned
  if known is some(plan) { plans.push(plan) }
  @hold_plans(plans)

  candidates = @candidates(poem, taste, repeats, planned, known)
  var weighed = @weigh_enough(candidates, wanted, plans, poem, repeats)
  weighed.sort_by(found => found.drawbacks)
  weighed.map(found => found.suggestion)
}

// A poem shouldn't repeat itself or its title.
fn Partner.taste(self, poem: Poem) -> Taste {
  var stale = Set<Text>()
  for line in poem.lines + [poem.original, poem.draft] {
    for word in line.words() { stale.add(lexicon.bare(word)) }
  }

  Taste { mood: @mood, stale, taken_back: @taken_back_from(poem) }
}

// A finish that it holds or that a search finds, in an order that makes a new line if one does.
fn Partner.known_plan(edit self, poem: Poem, repeats: Repeats) -> Plan? {
  claim if (old self).knows_finish(poem.heap()) and not poem.heap().is_empty() {
    result is not none
  }

  claim if result is some(plan) { is_finish(plan, @vocabulary.words, poem.heap()) }
  claim if (old self).has_finish_to_hint(poem) {
    result is some(plan) and not @completes_repeat(plan[0].at, poem)
  }

  :finishable(held) = @outlook(poem.heap()) else return none
  picks = repeats.new_order(held) else held
  proof only_a_whole_finish_repeats(self, picks, poem)
  first = try picks.first()

  // It may have been planned to follow other words, so it loses any comma.
  [Pick { at: first.at }] + picks[1..]
}

// Every word has a letter, so the first of several can't complete the line.
proof fn only_a_whole_finish_repeats(partner: Partner, picks: [Pick], poem: Poem) {
  require is_finish(picks, partner.vocabulary.words, poem.heap())
  claim if picks.size > 1 { not partner.completes_repeat(picks[0].at, poem) }

  if picks.size > 1 {
    spec words = partner.vocabulary.words
    prove every letter in 0..26 {
      phrase.tally(picks[2..], words, letter) >= 0
        and poem.heap().counts[letter]
          == words[picks[0].at].letters.counts[letter]
            + words[picks[1].at].letters.counts[letter]
            + phrase.tally(picks[2..], words, letter)
    }

    prove words[picks[0].at].letters != poem.heap()
  }
}

fn Partner.hold_plans(edit self, plans: [Plan]) {
  claim every plan in plans {
    every heap: Letters {
      if is_finish(plan, @vocabulary.words, heap) { @keeps_finish(plan[0], heap) }
    }
  }

  // Two plans can leave the same letters, so the best goes last, to replace the others.
  for plan in reverse plans { @hold_with_rest(plan, replacing: :unless_more_guesses) }
}

// The words to weigh, with the most appealing first. The known plan's is always among them.
fn Partner.candidates(
  self,
  poem: Poem,
  taste: Taste,
  repeats: Repeats,
  planned: [Plan],
  known: Plan?,
) -> List<Pick> {
  claim every pick in result { can_lay(pick, poem.heap(), @vocabulary.words) }
  claim if known is some(plan) and can_lay(plan[0], poem.heap(), @vocabulary.words) {
    any pick in result { pick.at == plan[0].at }
  }

  heap = poem.heap()
  var unplanned = planner.next_words(poem.draft, heap, taste, @vocabulary)
  unplanned.retain(pick => not repeats.has([pick]))
  var picks = planned.map(plan => plan[0])
  picks.extend(unplanned.first_items(max_unplanned))

  // A word that leads only to repeats has no plan, but it's a better hint than a dead end.
  retraced = unplanned.filter(pick => repeats.follow(Repeats.start(), pick.at) is not none)
  picks.extend(retraced.first_items(max_unplanned))
  if known is some(plan) { picks.push(plan[0]) }
  layable(picks, heap, @vocabulary.words).sorted_by(pick => taste.taken_back.has(@word(pick)))
}

// The planner isn't proved, so what it proposes is checked here. This also drops duplicates.
fn layable(proposed: [Pick], heap: Letters, words: [Word]) -> List<Pick> {
  claim every pick in result { can_lay(pick, heap, words) }
  claim every pick in proposed {
    if can_lay(pick, heap, words) {
      any kept in result { kept.at == pick.at }
    }
  }

  var picks = List<Pick>(), seen = Set<Size>()
  for pick in proposed {
    invariant every at in seen {
      any kept in picks { kept.at == at }
    }

    if words[pick.at].is_usable(heap) and seen.add(pick.at) { picks.push(pick) }
  }

  picks
}

// Weighs the candidates in turn, until `wanted` of them are ideal.
fn Partner.weigh_enough(
  edit self,
  candidates: [Pick],
  wanted: Size,
  plans: [Plan],
  poem: Poem,
  repeats: Repeats,
) -> List<Weighed> {
  proved require every pick in candidates { can_lay(pick, poem.heap(), @vocabulary.words) }
  claim every found in result { @is_well_weighed(found, poem) }

  // It passes over a word that it holds a finish behind only once it has an ideal one.
  claim wanted == 0 or (any found in result { found.is_ideal() }) or every pick in candidates {
    if (old self).keeps_finish(pick, poem.heap()) {
      any found in result {
        found.suggestion.pick == pick and found.suggestion.outlook is :finishable(_)
      }
    }
  }

  heap = poem.heap()
  is_crowded = planner.is_crowded(heap, @vocabulary)
  var weighed = List<Weighed>()
  for tried, pick in candidates {
    invariant every known, _ in old @finishes { @finishes.has(known) }
    invariant every found in weighed { @is_well_weighed(found, poem) }
    invariant every earlier in candidates[..tried] {
      if (old self).keeps_finish(earlier, heap) {
        any found in weighed {
          found.suggestion.pick == earlier and found.suggestion.outlook is :finishable(_)
        }
      }
    }

    if weighed.count(found => found.is_ideal()) == wanted { break }

    // A crowd takes too long to search behind every word, once there are enough that will do.
    if is_crowded
        and weighed.count(found => found.will_do) >= wanted
        and not @has_quick_finish(heap.without(@word(pick).letters)) {
      continue
    }

    suggestion = @look_behind(pick, plans, poem, repeats)
    weighed.push(@weigh(suggestion, poem, repeats))
  }

  weighed
}

spec fn Partner.is_well_weighed(self, found: Weighed, poem: Poem) -> Bool {
  @can_offer(found.suggestion, poem.heap())
    and found.drawbacks.gloom == gloom(found.suggestion.outlook)
    and if found.will_do { not @would_repeat([found.suggestion.pick], poem) }
}

// It holds a finish, or finds one among the words that it would have with no list.
fn Partner.has_quick_finish(self, heap: Letters) -> Bool {
  @finishes.has(heap)
    or search.find_new_finish_among(
      heap,
      @vocabulary.words,
      @vocabulary.core,
      Repeats.new(),
      @search_steps,
    ) is not none
}

// The outlook for what the word leaves, with the finish that suits this line best.
fn Partner.look_behind(
  edit self,
  pick: Pick,
  plans: [Plan],
  poem: Poem,
  repeats: Repeats,
) -> Suggestion {
  claim result.pick == pick
  claim if can_lay(pick, poem.heap(), @vocabulary.words) { @can_offer(result, poem.heap()) }
  claim if (old self).keeps_finish(pick, poem.heap()) { result.outlook is :finishable(_) }

  rest = poem.heap().without(@word(pick).letters)
  outlook = @outlook(rest)
  :finishable(held) = outlook else return Suggestion { pick, outlook }

  // The finish that it holds may suit only some other word or line. A better one is read back once
  // it's held, since that's what checks a plan's letters.
  @hold(@best_rest(pick, held, plans, poem, repeats), replacing: :always)
  Suggestion { pick, outlook: :finishable(@finishes[rest]) }
}

// What should follow the word: the finish that it holds, unless a plan or a search has fewer flaws.
fn Partner.best_rest(
  self,
  pick: Pick,
  held: [Pick],
  plans: [Plan],
  poem: Poem,
  repeats: Repeats,
) -> List<Pick> {
  var best = [pick] + held
  for plan in plans {
    if plan[0].at == pick.at and @flaws(plan, poem, repeats) < @flaws(best, poem, repeats) {
      best = plan
    }
  }

  if repeats.has(best) {
    // Another order of the same words is easy to find, even where a search would be cut short.
    reordered = Repeats.of(poem, @vocabulary, @word(pick).text).new_order(best[1..])
    if (reordered else @search_behind(pick, poem, TakenBack.new())) is some(rest) {
      best = [pick] + rest
    }
  }

  taken_back = @taken_back_from(poem)
  if taken_back.has_any(best, @vocabulary.words)
      and not taken_back.has(@word(pick))
      and @search_behind(pick, poem, taken_back) is some(rest) {
    return rest
  }

  best[1..]
}

// Looks for words that make a new line after this one.
fn Partner.search_behind(self, pick: Pick, poem: Poem, taken_back: TakenBack) -> List<Pick>? {
  word = @word(pick)
  repeats = Repeats.of(poem, @vocabulary, word.text)
  heap = poem.heap().without(word.letters)
  search.find_new_finish(heap, @vocabulary, repeats, @search_steps, taken_back)
}

fn Partner.weigh(self, take suggestion: Suggestion, poem: Poem, repeats: Repeats) -> Weighed {
  picks = suggestion.picks()
  drawbacks = Drawbacks {
    gloom: gloom(suggestion.outlook),
    flaws: @flaws(picks, poem, repeats),
    is_taken_back: @taken_back_from(poem).has(@word(suggestion.pick)),
    guesses: @guesses(picks),
  }

  will_do = suggestion.outlook is not :dead_end
    and drawbacks.flaws == no_flaws
    and not @would_repeat([suggestion.pick], poem)
  Weighed { suggestion, drawbacks, will_do }
}

fn Partner.flaws(self, picks: [Pick], poem: Poem, repeats: Repeats) -> Flaws {
  Flaws {
    is_repeat: repeats.has(picks),
    has_taken_back: @taken_back_from(poem).has_any(picks, @vocabulary.words),
  }
}
