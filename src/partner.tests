fn chosen_word(edit partner: Partner, poem: Poem) -> Text {
  partner.choose(poem)?.word else panic("the partner has no word")
}

test "it would sooner leave a finish than suit the mood" {
  var partner = Partner.new(lexicon.words, :dreamy)  // "Star" is dreamy, but strands the k.
  suggestions = partner.suggest(Poem.new("r a t s k"), 20)
  expect suggestions[0] == Suggestion { word: "stark", outlook: :finishable("") }
  expect suggestions.size > 1 and suggestions[1..].all(other => other.outlook is :dead_end)
}

test "it lays nothing into a dead end" {
  var partner = Partner.new(lexicon.words, :plain)
  expect partner.outlook(Letters.of("cat qq")) == :dead_end
  expect partner.choose(Poem.new("cat qq")) is none
}

test "with no steps to search, it doesn't know, until it has planned a finish" {
  var partner = Partner.new(lexicon.words, :plain, search_steps: 0)
  poem = Poem.new("Ada Lovelace")
  expect partner.outlook(poem.heap()) == :unknown
  expect partner.outlook(Letters.of("cat qq")) == :unknown
  _ = partner.choose(poem)
  expect partner.outlook(poem.heap()) is :finishable(words) and Letters.of(words) == poem.heap()
}

test "it keeps to a finish that it knows, when it can neither plan nor search" {
  finish = "quiz jazz, ".repeat(100) + "box"
  poem = Poem.new(finish)
  var partner = Partner.new(lexicon.words, :plain, search_steps: 0)
  partner.remember(finish)
  expect partner.choose(poem)?.outlook is some(:finishable(_))
}

test "it offers another word after one is taken back" {
  var partner = Partner.new(lexicon.words, :dreamy)
  poem = Poem.new("Emily Dickinson")
  first = chosen_word(edit partner, poem)
  partner.note_rejection(first)
  expect chosen_word(edit partner, poem) != first
}

test "the finish behind its word is the best plan's, even if another word has the same letters" {
  var partner = Partner.new(lexicon.words, :plain)
  poem = Poem.new(
    each(
      "Taylor Swift",
      "Emma Watson",
      "Ada Lovelace",
      "Albert Einstein",
      "Margaret Thatcher",
      "rats eat nuts",
    )
  )
  best = planner.plans("", poem.heap(), partner.taste(poem), lexicon.words)[0]
  expect partner.choose(poem) == Suggestion { word: best.word, outlook: :finishable(best.rest) }
}
