fn new_game(sentence: Str) -> Game { Game.new(sentence, Partner.new(lexicon.words, :dreamy)) }

// Plays one typed line, and returns what the game says to it.
fn Game.answer(edit self, typed: Str) -> Text {
  _ = @take_replies()
  @play(command.parse(typed))
  @take_replies().join("\n")
}

test "warns as soon as a word leaves awkward letters" {
  var game = new_game("the quiet sun")
  expect not game.take_replies().join("\n").contains("Careful")
  expect game.answer("nut us").contains("Careful: there's a q with no u to go with it.")
}

test "the partner answers a word with one of its own" {
  var game = new_game("Dormitory")
  expect game.answer("dirty") == """
    I lay "room".
    Every letter is used! The line joins the poem.

        Dormitory
        ~~~~~~~~~
        dirty room

      Line 2: ...
      Heap:   d i m oo rr t y  (9)
    This line can be finished.
    """
}

test "in a dead end the partner passes, and the player's own word can still finish" {
  var game = new_game("quiz Zelda")
  reply = game.answer("deal")
  expect reply.starts_with("I pass.") and reply.ends_with(verdict(:dead_end))
  expect game.answer("Zuqiz").starts_with("\"Zuqiz\" is new to me")
  expect game.poem.lines == ["deal Zuqiz"]
}

test "a partner whose search is cut short says that it doesn't know" {
  var game = Game.new("quiz Zelda", Partner.new(lexicon.words, :dreamy, search_steps: 10))
  expect game.take_replies().last()
    == "My search was cut short, so I don't know if there's a finish."
}

test "a word that's taken back isn't laid again at once" {
  var game = new_game("Emily Dickinson")
  _ = game.answer("")
  first = game.poem.draft
  expect game.answer("/undo").starts_with("\"{first}\" goes back on the heap.")
  _ = game.answer("/pass")
  expect game.poem.draft != first and not game.poem.draft.is_empty()
}

test "a hint says where each word leads, and lays nothing" {
  var game = new_game("r a t s k")
  hints = game.answer("/hint").lines().map(line => line.words().list().join(" "))
  expect hints.size == hint_count and hints[0] == "stark uses the last letter"
  expect hints[1..].all(hint => hint.ends_with("leaves no finish in my words"))
  expect game.poem == Poem.new("r a t s k")
  game = new_game("zzq")
  expect game.answer("/hint") == "None of my words fits this heap."
}

test "a hint whose search is cut short says that it doesn't know" {
  var game = Game.new("quiz Zelda", Partner.new(lexicon.words, :dreamy, search_steps: 10))
  hints = game.answer("/hint").lines()
  expect hints.size == hint_count
  expect hints.all(hint => hint.ends_with(" I don't know where it leads"))
}

test "a hint that says that it leaves a finish does" {
  var game = new_game("Ada Lovelace")
  hint = game.answer("/hint").lines()[each(0..hint_count)]
  (word, some(meaning)) = hint.trim().cut(' ') else panic("a hint has a word and a meaning")
  expect meaning.trim() == "leaves a finish"
  reply = game.answer(word)
  if game.poem.lines.is_empty() {
    expect reply.ends_with("This line can be finished.")
    _ = game.answer("/finish")
  }

  expect game.poem.lines.size == 1 and game.poem.lines[0].starts_with(word)
}

test "/finish lays a different line each time" {
  var game = new_game("William Shakespeare")
  for _ in 0..3 { _ = game.answer("/finish") }
  expect Set.of(game.poem.lines).size == 3
}

test "/finish lays nothing without a finish" {
  var game = new_game("quiz Zelda")
  expect game.answer("/finish").starts_with("I have no finish to lay.")
  expect game.poem == Poem.new("quiz Zelda")
}

test "the chosen mood shows in the partner's line" {
  mood = each(Mood.all.filter(other => other is not :plain))
  var game = new_game("Mosaic of Broken Words, and a letter")
  expect game.answer("/mood {mood.name}").starts_with("I'm in a {mood.name} mood")
  expect game.answer("/mood").contains("* {mood.name}")
  _ = game.answer("/finish")
  suited = game.poem.lines[0].words()
    .filter(word => lexicon.find(word) is some(known) and known.moods.has(mood))
  expect suited.size >= 2
}

table Sentence | text: Str {
  short        | "Ada Lovelace"
  awkward      | "Jack Kelly, Esq."
  accented     | "Zoë Brontë"
  single       | "I"
}

type Move = lay_letters(from: u8, count: u8) | lay_hint(u8) | lay_zebra | pass | undo | finish

// Written without the game's own letter counts.
fn sorted_letters(text: Str) -> List<u8> {
  text.lower_ascii().bytes.filter(byte => byte.is_letter()).sorted()
}

fn Game.typed_for(edit self, move: Move) -> Text {
  match move {
    :lay_letters(from, count) => {
      heap = @poem.heap().piles().replace(" ", "")
      heap[Int(from) % heap.size..].first_bytes(Int(count) % 4 + 1) + ","
    }
    :lay_hint(choice) => {
      hints = @partner.suggest(@poem, hint_count)
      if hints.is_empty() { "" } else { @partner.word(hints[Int(choice) % hints.size].pick).text }
    }
    :lay_zebra => "zebra"
    :pass => "/pass"
    :undo => "/undo"
    :finish => "/finish"
  }
}

test "in any game, letters are kept and so are the partner's promises" (
  sentence: Sentence,
  moves: List<Move>,
  is_hurried: Bool,
) {
  original = command.parse_sentence(sentence.text)
  steps = if is_hurried { 0 } else { partner.usual_search_steps }
  var game = Game.new(original, Partner.new(lexicon.words, :dreamy, steps))
  var is_promised = game.take_replies().has(verdict(:finishable([])))
  for move in moves.first_items(10) {
    before = game.poem
    reply = game.answer(game.typed_for(move)) catch _ {
      expect game.poem == before
      continue
    }

    was_promised = is_promised
    is_promised = reply.ends_with("This line can be finished.")
    is_finished = game.poem.lines.size > before.lines.size
    if was_promised and move is :finish { expect is_finished }
    if was_promised and move is :pass {
      expect is_finished or (is_promised and game.poem.draft != before.draft)
    }

    expect sorted_letters(game.poem.draft + game.poem.heap().piles()) == sorted_letters(original)
    for line in game.poem.lines { expect sorted_letters(line) == sorted_letters(original) }
  }
}
