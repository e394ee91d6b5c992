import ./poem { Poem }
import ./samples { built_in }

fn Plan.text(self) -> Text { phrase.text([@first] + @rest, lexicon.words) }

fn best_finish(line: Str, heap: Str, taste: Taste) -> Text {
  best = plans(line, Letters.of(heap), taste, built_in).first() else panic("no plan was found")
  best.text()
}

const plain_taste = Taste { mood: :plain }

test "every plan uses up the heap, and no two begin alike" {
  heap = Letters.of("Ada Lovelace")
  found = plans("", heap, plain_taste, built_in)
  expect found.size > 5 and Set.of(found.map(plan => plan.first.at)).size == found.size
  expect found.all(plan => Letters.of(plan.text()) == heap)
  expect found.all(plan => not plan.text().starts_with(","))
}

test "the same letters go on in the way that the line calls for" {
  expect best_finish("the owl", "eats", plain_taste) == "eats"
  expect best_finish("a", "eats", plain_taste) == "seat"
  expect best_finish("we sing of the", "eats", plain_taste) is "teas" | "seat" | "east"
}

test "the mood decides between words that fit equally well" {
  expect best_finish("the", "earth", Taste { mood: :tender }) == "heart"
  expect best_finish("the", "stare", Taste { mood: :dark }) == "tears"
}

test "a stale word gives way to a fresh one" {
  expect best_finish("the", "earth", Taste { mood: :tender, stale: Set.of(["heart"]) }) == "earth"
}

test "without looking ahead, it prefers the word that takes an awkward letter" {
  words = next_words("a", Letters.of("quiet rose in the sand"), plain_taste, built_in)
  expect lexicon.words[words[0].at].text.contains("qu")
}

test "plans a long sentence to its end" {
  heap = "It was the best of times, it was the worst of times, it was the age of wisdom"
  expect Letters.of(best_finish("", heap, Taste { mood: :dreamy })) == Letters.of(heap)
}

test "it plans ahead for 600 letters, and no more" {
  vocabulary = Vocabulary.new(lexicon.words.filter(word => word.text is "I" | "sing"))
  sentence = "I sing ".repeat(120)
  expect not plans("", Letters.of(sentence), plain_taste, vocabulary).is_empty()
  expect plans("", Letters.of(sentence + "I"), plain_taste, vocabulary).is_empty()
}

test "a line that can only end as a repeat doesn't hide one that reads the same" {
  vocabulary = Vocabulary.new(lexicon.words.filter(word => word.text is "rats" | "arts" | "sing"))
  var poem = Poem.new("rats sing"), planned = Set<Text>()
  for _ in 0..4 {
    best = plans("", poem.heap(), plain_taste, vocabulary, Repeats.of(poem, vocabulary))[0]
    line = phrase.text([best.first] + best.rest, vocabulary.words)
    expect poem.lay(line) and planned.add(line)
  }

  expect plans("", poem.heap(), plain_taste, vocabulary, Repeats.of(poem, vocabulary)).is_empty()
}
