import ./lesson
import ./models { can_be_finished, sorted_letters }

fn chosen_word(edit partner: Partner, poem: Poem) -> Text {
  choice = partner.choose(poem) else panic("the partner has no word")
  partner.word(choice.pick).text
}

fn pick_of(text: Str) -> Pick {
  Pick { at: lexicon.words.find_where(word => word.text == text) else panic("{text} is unknown") }
}

test "it would sooner leave a finish than suit the mood" {
  var partner = Partner.new(lexicon.words, :dreamy)  // "Star" is dreamy, but strands the k.
  suggestions = partner.suggest(Poem.new("r a t s k"), 20)
  expect suggestions[0] == Suggestion { pick: pick_of("stark"), outlook: :finishable([]) }
  expect suggestions.size > 1 and suggestions[1..].all(other => other.outlook is :dead_end)
}

test "it lays nothing into a dead end" {
  var partner = Partner.new(lexicon.words, :plain)
  expect partner.outlook(Letters.of("cat qq")) == :dead_end
  expect partner.choose(Poem.new("cat qq")) is none
}

test "with no steps to search, it doesn't know, until it has planned a finish" {
  var partner = Partner.new(lexicon.words, :plain, search_steps: 0)
  poem = Poem.new("Ada Lovelace")
  expect partner.outlook(poem.heap()) == :unknown
  expect partner.outlook(Letters.of("cat qq")) == :unknown
  _ = partner.choose(poem)
  expect partner.outlook(poem.heap()) is :finishable(picks)
    and Letters.of(phrase.text(picks, lexicon.words)) == poem.heap()
}

test "it keeps to a finish that it knows, when it can neither plan nor search" {
  clause: List<Pick> = [pick_of("jazz"), Pick { ..pick_of("quiz"), needs_comma: true }]
  finish = List.filled(100, clause).join([]) + [pick_of("box")]
  poem = Poem.new(phrase.text(finish, lexicon.words))
  var partner = Partner.new(lexicon.words, :plain, search_steps: 0)
  partner.hold(finish, replacing: :unless_more_guesses)
  expect partner.choose(poem)?.outlook is some(:finishable(_))
}

test "it offers another word after one is taken back" {
  var partner = Partner.new(lexicon.words, :dreamy)
  poem = Poem.new("Emily Dickinson")
  first = chosen_word(edit partner, poem)
  partner.note_taken_back(first, poem)
  expect chosen_word(edit partner, poem) != first
}

test "the finish behind its word is the best plan's, even if another word has the same letters" {
  var partner = Partner.new(lexicon.words, :plain)
  poem = Poem.new(
    each(
      "Taylor Swift",
      "Emma Watson",
      "Ada Lovelace",
      "Albert Einstein",
      "Margaret Thatcher",
      "rats eat nuts",
    )
  )
  best = planner.plans("", poem.heap(), partner.taste(poem), partner.vocabulary)[0]
  expect partner.choose(poem) == Suggestion { pick: best[0], outlook: :finishable(best[1..]) }
}

test "a search that's cut short leaves it with no finish to promise" {
  var partner = Partner.new(lexicon.words, :plain)
  heap = Letters.of("Krzysztof Szczepanski".repeat(3))
  expect partner.outlook(heap) == :unknown
  expect partner.outlook(heap) == :unknown
}

test "when it doesn't know, it looks past its favorites for a word that isn't a dead end" {
  (sentence, outlook) = each(
    ("Brzezinski Grzegorz Schwartz Rostropovich", some(Outlook.unknown)),
    ("Rostropovich Szczepanski Jovovich", none),  // Every other word is one too.
  )
  var partner = Partner.new(lexicon.words, :dreamy)
  poem = Poem.new(sentence)
  expect partner.outlook(poem.heap()) == :unknown
  expect partner.suggest(poem, max_unplanned).all(favorite => favorite.outlook is :dead_end)
  expect partner.choose(poem)?.outlook == outlook
}

const few_words = lexicon.words.filter(word => Letters.of("aaeettsn").covers(word.letters))

test "on any budget, it passes just when it sees only dead ends, and never knowingly makes one" (
  tiles: [u8; 8],
  steps: u8,
) {
  poem = Poem.new(tiles.map(tile => "{Char("aetsn"[tile % 5])}").join(""))
  var partner = Partner.new(few_words, :plain, Int(steps))
  is_dead_end = partner.outlook(poem.heap()) is :dead_end
  choice = partner.choose(poem)
  hopeful = few_words.filter(word => {
    poem.heap().covers(word.letters)
      and partner.outlook(poem.heap().without(word.letters)) is not :dead_end
  })

  // A letter is stranded if every word that could take it leaves a dead end.
  has_stranded_letter = poem.original.bytes.any(letter => {
    not hopeful.any(word => word.text.lower_ascii().has(letter))
  })

  if choice is some(chosen) {
    expect not is_dead_end and hopeful.has(partner.word(chosen.pick))
  } else {
    favorites = partner.suggest(poem, max_unplanned)
    expect is_dead_end
      or (has_stranded_letter and favorites.all(favorite => favorite.outlook is :dead_end))
  }

  if can_be_finished(sorted_letters(poem.original), few_words.map(word => word.text)) {
    expect choice?.outlook is some(:finishable(_) | :unknown)
  }
}

test "it avoids the words of the title, of the poem, and those taken back from this line" {
  var partner = Partner.new(lexicon.words, :plain), poem = Poem.new("Dirty room")
  expect poem.lay("Dormitory!") and not poem.lay("my")
  partner.note_taken_back("Root,", poem)
  expect partner.taste(poem).stale == Set.of(["dirty", "room", "dormitory", "my"])
  expect partner.taste(poem).taken_back.names == Set.of(["root"])
}

test "a word that's taken back comes last, however well it reads" {
  words = lexicon.words.filter(word => word.text is "owl" | "low")
  var partner = Partner.new(words, :plain), poem = Poem.new("an owl")
  expect not poem.lay("an") and chosen_word(edit partner, poem) == "owl"
  partner.note_taken_back("owl", poem)
  expect chosen_word(edit partner, poem) == "low"
}

test "a remembered finish doesn't open a line with a comma" {
  // "Teeth" isn't a favorite here, so it's chosen only for the finish that it begins.
  finish = [Pick { ..pick_of("teeth"), needs_comma: true }]
    + List.filled(100, pick_of("quiz"))
    + List.filled(100, pick_of("jazz"))
  var partner = Partner.new(lexicon.words, :plain, search_steps: 0)
  partner.hold(finish, replacing: :unless_more_guesses)
  poem = Poem.new(phrase.text(finish, lexicon.words))
  expect partner.choose(poem)?.pick == pick_of("teeth")
}

test "it knows its own words, in any case and with any punctuation" {
  partner = Partner.new([Word.new("owl"), Word.new("I")], :plain)
  expect partner.knows_word("\"Owl,") and partner.knows_word("i")
  expect not partner.knows_word("low")
}

fn taught(words: Str) -> Partner {
  var partner = Partner.new(lexicon.words, :dreamy)
  partner.teach(lesson.parse(:learned, words))
  partner
}

test "words of no kind don't change a line that can do without them" {
  poem = Poem.new(each("Ada Lovelace", "Emily Dickinson", "Dormitory"))
  var plain = Partner.new(lexicon.words, :dreamy)
  var partner = taught("lovelaceada ecal ada dickinsonemily yl nos ick rotyimrod dor ito")
  expect partner.suggest(poem, 2) == plain.suggest(poem, 2)
}

test "a word of no kind is offered last, unless the others have been taken back" {
  var partner = taught("wlo")
  poem = Poem.new("owl")
  words = partner.suggest(poem, 3).map(found => partner.word(found.pick).text)
  expect words == ["owl", "low", "wlo"]
  for word in ["low", "owl"] { partner.note_taken_back(word, poem) }
  expect chosen_word(edit partner, poem) == "wlo"
}

test "a finish that needs a word of no kind has as few as it can" {
  var partner = taught("Zq qz on mo moonz")
  partner.teach(lesson.parse(:learned, "q"))
  choice = partner.choose(Poem.new("z moon q")) else panic("there's a finish")
  expect partner.guesses(choice.picks()) == 1 and choice.outlook is :finishable(_)
}

test "a finish is never replaced by one with more words of no kind" {
  var partner = taught("wlo")
  partner.hold([pick_of("owl")], replacing: :unless_more_guesses)
  partner.hold([Pick { at: lexicon.words.size }], replacing: :unless_more_guesses)
  expect partner.outlook(Letters.of("owl")) == :finishable([pick_of("owl")])
}

test "when it can neither plan nor search, it follows a hinted word with a new order" {
  rest = List.filled(100, [pick_of("jazz"), pick_of("quiz")][..]).join([])
  line = phrase.text([pick_of("box")] + rest, lexicon.words)
  var partner = Partner.new(lexicon.words, :plain, search_steps: 0), poem = Poem.new(line)
  expect poem.lay(line)
  partner.hold(rest, replacing: :unless_more_guesses)
  partner.hold(rest + [pick_of("box")], replacing: :unless_more_guesses)
  hints = partner.suggest(poem, 20).filter(hint => hint.pick.at == pick_of("box").at)
  expect hints is [hint] and hint.outlook is :finishable(_)
  expect not partner.leads_to_repeat(hints[0], poem)
}
