import ./poem { Poem }
import ./samples { built_in }

fn text_of(plan: Plan) -> Text { phrase.text(plan, lexicon.words) }

fn best_finish(line: Str, heap: Str, taste: Taste) -> Text {
  best = plans(line, Letters.of(heap), taste, built_in).first() else panic("no plan was found")
  text_of(best)
}

const plain_taste = Taste { mood: :plain }

fn after_taking_back(texts: [Str], mood: Mood) -> Taste {
  var taste = Taste { mood }
  for text in texts { taste.taken_back.add(text) }
  taste
}

test "every plan uses up the heap, and no two begin alike" {
  heap = Letters.of("Ada Lovelace")
  found = plans("", heap, plain_taste, built_in)
  expect found.size > 5 and Set.of(found.map(plan => plan[0].at)).size == found.size
  expect found.all(plan => Letters.of(text_of(plan)) == heap)
  expect found.all(plan => not text_of(plan).starts_with(","))
}

test "the same letters go on in the way that the line calls for" {
  expect best_finish("the owl", "eats", plain_taste) == "eats"
  expect best_finish("a", "eats", plain_taste) == "seat"
  expect best_finish("we sing of the", "eats", plain_taste) is "teas" | "seat" | "east"
}

test "the mood decides between words that fit equally well" {
  expect best_finish("the", "earth", Taste { mood: :tender }) == "heart"
  expect best_finish("the", "stare", Taste { mood: :dark }) == "tears"
}

test "a stale word gives way to a fresh one" {
  expect best_finish("the", "earth", Taste { mood: :tender, stale: Set.of(["heart"]) }) == "earth"
}

test "without looking ahead, it prefers the word that takes an awkward letter" {
  words = next_words("a", Letters.of("quiet rose in the sand"), plain_taste, built_in)
  expect lexicon.words[words[0].at].text.contains("qu")
}

test "plans a long sentence to its end" {
  heap = "It was the best of times, it was the worst of times, it was the age of wisdom"
  expect Letters.of(best_finish("", heap, Taste { mood: :dreamy })) == Letters.of(heap)
}

test "it plans ahead for 600 letters, and no more" {
  vocabulary = Vocabulary.new(lexicon.words.filter(word => word.text is "I" | "sing"))
  sentence = "I sing ".repeat(120)
  expect not plans("", Letters.of(sentence), plain_taste, vocabulary).is_empty()
  expect plans("", Letters.of(sentence + "I"), plain_taste, vocabulary).is_empty()
}

test "a line that can only end as a repeat doesn't hide one that reads the same" {
  vocabulary = Vocabulary.new(lexicon.words.filter(word => word.text is "rats" | "arts" | "sing"))
  var poem = Poem.new("rats sing"), planned = Set<Text>()
  for _ in 0..4 {
    best = plans("", poem.heap(), plain_taste, vocabulary, Repeats.of(poem, vocabulary))[0]
    line = phrase.text(best, vocabulary.words)
    expect poem.lay(line) and planned.add(line)
  }

  expect plans("", poem.heap(), plain_taste, vocabulary, Repeats.of(poem, vocabulary)).is_empty()
}

// 20,000 made-up words with no q, and then the given ones.
fn with_crowd(texts: [Text]) -> Vocabulary {
  var vocabulary = copy built_in
  spelled = List.filled_by(20_000, number => {
    [1, 10, 100, 1_000, 10_000].map(place => "{Char("etaoinshrd"[number / place % 10])}").join("")
  })

  vocabulary.add_list(spelled + texts)
  vocabulary
}

// It's long enough for those words to be a crowd, and has no u.
const prose =
  "It was the best of times, it was the worst of times, it was the age of wisdom. ".repeat(5)

test "a crowd changes no plan of a long line that can do without it" {
  heap = Letters.of(prose)
  expect is_crowded(heap, with_crowd([]))
  expect plans("", heap, plain_taste, with_crowd([])) == plans("", heap, plain_taste, built_in)
}

test "it finds the words in a crowd that a long line needs" {
  // The beam saves the first for its end. It would use up the j's that the second needs.
  word = each("qat", "jjq")
  vocabulary = with_crowd([word])
  heap = Letters.of(prose + word.repeat(2))
  best = plans("", heap, plain_taste, vocabulary).first() else panic("no plan was found")
  expect phrase.letters_of(best, vocabulary.words) == heap
}

test "a word that was taken back is planned only after every line without it" {
  taste = after_taking_back(["heart", "at"], :tender)
  found = plans("the", Letters.of("earth"), taste, built_in)
  kept = found.map(plan => not taste.taken_back.has_any(plan, lexicon.words))
  expect kept.has(true) and kept.has(false) and kept.reversed().is_sorted()
}

test "it still plans a line that needs a word which was taken back" {
  // Only this word takes the v, and a line that puts it off soon uses up its other letters.
  vocabulary = Vocabulary.new(
    lexicon.words.filter(word => word.text == "dissolving" or not word.text.has('v'))
  )
  heap = Letters.of(prose[..17] + "dissolving")
  taste = after_taking_back(["dissolving"], :dreamy)
  repeats = Repeats.new()
  expect Planner { line: "", heap, taste, vocabulary, repeats }.plans().is_empty()
  expect not plans("", heap, taste, vocabulary).is_empty()
}

test "a word that was taken back is stale, even once the planner has to use it" {
  word = built_in.find(each("heart", "the")) else panic("it's known")
  taste = after_taking_back([word.text], :tender)
  cost_if_stale = Taste { mood: :tender, stale: Set.of([word.text]) }.cost(word)
  expect taste.cost(word) == taken_back_cost + cost_if_stale
  expect taste.relented().cost(word) == cost_if_stale
}
