// Plays chosen games, subject by subject. Those with random moves are in drawn_games.tests, which
// shares the helpers here.
import ./grammar
import ./models { plainly, words_of }
import ./planner
import ./samples { built_in }

pub fn new_game(sentence: Str) -> Game { Game.new(sentence, Partner.new(lexicon.words, :dreamy)) }

pub fn words_named(texts: [Str]) -> List<Word> {
  lexicon.words.filter(word => texts.has(word.text))
}

// Plays one typed line, and returns what the game says to it.
pub fn answer(edit game: Game, typed: Str) -> Text {
  _ = game.take_replies()
  game.play(command.parse(typed))
  game.take_replies().join("\n")
}

// The words that /hint lists.
pub fn hinted(edit game: Game) -> List<Text> {
  answer(edit game, "/hint")
    .lines()
    .filter(line => line.starts_with(" "))
    .map(hint => "{hint.trim().cut(' ').0}")
}

// The words that the partner may lay from the heap, in lower case.
pub fn fitting_words(game: Game) -> List<Text> {
  game.partner.vocabulary.words
    .filter(word => word.is_usable(game.poem.heap()))
    .map(word => word.text.lower_ascii())
}

// Taking turns

test "the partner answers a word with one of its own" {
  var game = new_game("Dormitory")
  expect answer(edit game, "dirty") == """
    I lay "room".
    Every letter is used! The line joins the poem.

        Dormitory
        ~~~~~~~~~
        dirty room

      Line 2: ...
      Heap:   d i m oo rr t y  (9)
    This line can be finished.
    """
}

test "in a dead end the partner passes, and the player's own word can still finish" {
  var game = new_game("quiz Zelda")
  reply = answer(edit game, "deal")
  expect reply.starts_with("I pass.") and reply.ends_with(verdict(:dead_end))
  expect answer(edit game, "Zuqiz").starts_with("\"Zuqiz\" is new to me")
  expect game.poem.lines == ["deal Zuqiz"]
}

test "the partner passes rather than answer a word with a dead end, and the word stays laid" {
  var game = new_game("owl Khrushchev Krzysztof Vivaldi")
  reply = answer(edit game, "owl")
  expect reply.starts_with("I pass. I see no word that would help.\n")
  expect reply.ends_with(verdict(:unknown)) and game.poem.draft == "owl"
}

test "warns as soon as a word leaves awkward letters" {
  var game = new_game("the quiet sun")
  expect not game.take_replies().join("\n").contains("Careful")
  expect answer(edit game, "nut us").contains("Careful: there's a q with no u to go with it.")
}

test "the same moves get the same replies" {
  var game = new_game("Margaret Thatcher"), again = new_game("Margaret Thatcher")
  for typed in ["/hint", "", "/undo", "the", "/finish"] {
    expect answer(edit game, typed) == answer(edit again, typed)
  }
}

test "the partner can spell the forms of abhor" {
  (right, wrong) = each(("abhorred", "abhored"), ("abhorring", "abhoring"))
  var game = new_game(right)
  expect not answer(edit game, right).contains("is new to me")
  expect answer(edit game, wrong).contains("is new to me")
}

test "the chosen mood shows in the partner's line" {
  mood = each(Mood.all.filter(other => other is not :plain))
  var game = new_game("Mosaic of Broken Words, and a letter")
  expect answer(edit game, "/mood {mood.name}").starts_with("I'm in a {mood.name} mood")
  expect answer(edit game, "/mood").contains("* {mood.name}")
  _ = answer(edit game, "/finish")
  suited = game.poem.lines[0].words()
    .filter(word => built_in.find(word) is some(known) and known.moods.has(mood))
  expect suited.size >= 2
}

// Verdicts, hints and promises

test "a partner whose search is cut short says that it doesn't know" {
  var game = Game.new("quiz Zelda", Partner.new(lexicon.words, :dreamy, search_steps: 10))
  expect game.take_replies().last()
    == "My search was cut short, so I don't know if there's a finish."
}

test "a hint says where each word leads, and lays nothing" {
  var game = new_game("r a t s k")
  hints = answer(edit game, "/hint").lines().map(line => line.words().list().join(" "))
  expect hints.size == hint_count and hints[0] == "stark uses the last letter"
  expect hints[1..].all(hint => hint.ends_with("leaves no finish in my words"))
  expect game.poem == Poem.new("r a t s k")
  game = new_game("az")
  expect answer(edit game, "/hint") == "  a              leaves no finish in my words"
  game = new_game("zzq")
  expect answer(edit game, "/hint") == "None of my words fits this heap."
}

test "a hint whose search is cut short says that it doesn't know" {
  var game = Game.new("quiz Zelda", Partner.new(lexicon.words, :dreamy, search_steps: 10))
  hints = answer(edit game, "/hint").lines()
  expect hints.size == hint_count
  expect hints.all(hint => hint.ends_with(" I don't know where it leads"))
}

test "a hint that says that it leaves a finish does" {
  var game = new_game("Ada Lovelace")
  hint = answer(edit game, "/hint").lines()[each(0..hint_count)]
  (word, some(meaning)) = hint.trim().cut(' ') else panic("a hint has a word and a meaning")
  expect meaning.trim() == "leaves a finish"
  reply = answer(edit game, word)
  if game.poem.lines.is_empty() {
    expect reply.ends_with("This line can be finished.")
    _ = answer(edit game, "/finish")
  }

  expect game.poem.lines.size == 1 and game.poem.lines[0].starts_with(word)
}

test "/finish lays nothing without a finish" {
  var game = new_game("quiz Zelda")
  expect answer(edit game, "/finish").starts_with("I have no finish to lay.")
  expect game.poem == Poem.new("quiz Zelda")
}

test "a finish that a hint found is still there in another mood" {
  var game = new_game("Victor Wolfgang Krzysztof Kafka Grzegorz")
  expect game.take_replies().last() == verdict(:unknown)
  expect answer(edit game, "/hint").contains("leaves a finish")
  _ = answer(edit game, "/mood dark")
  _ = answer(edit game, "/finish")
  expect game.poem.lines.size == 1
}

test "taking back one of the partner's words doesn't lose the finish that it led to" {
  var game = new_game("Vivaldi Jovovich Jovovich Fitzgerald")
  expect game.take_replies().last() == verdict(:unknown)
  expect answer(edit game, "/pass").ends_with("This line can be finished.")
  expect answer(edit game, "/undo").ends_with("This line can be finished.")
  _ = answer(edit game, "/finish")
  expect game.poem.lines.size == 1
}

test "once the partner has laid a whole line, it knows that the next can be finished" {
  var game = new_game("Jovovich Gorbachev Vivaldi Schwartz")
  expect game.take_replies().last() == verdict(:unknown)
  for _ in 0..3 { _ = answer(edit game, "/pass") }
  reply = answer(edit game, "/finish")
  expect game.poem.lines.size == 1 and reply.ends_with("This line can be finished.")
}

// Marks and commas

test "the partner puts a comma before a new clause, and doesn't read it out" {
  var game = new_game("wolves weep oh")
  expect answer(edit game, "wolves weep").starts_with("I lay \"ho\".\n")
  expect game.poem.lines == ["wolves weep, ho"]
}

test "the partner puts no comma after a mark or a dash" {
  typed = each("via -", "via-", "via 101")
  var game = new_game("Zoe Davis")
  expect answer(edit game, typed).starts_with("I lay \"dozes\".\n")
  expect game.poem.lines == ["{typed} dozes"]
}

test "the partner doesn't double a comma that's inside quotes" {
  var game = new_game("Mark Twain")
  for typed in [`"ink,"`, "/finish"] { _ = answer(edit game, typed) }
  expect game.poem.lines[0].starts_with(`"ink," `)
}

test "the partner keeps its promise after a line's last mark is taken back" {
  var game = new_game("dormitory")
  _ = answer(edit game, "dirty room !")
  expect answer(edit game, "/undo") == """
    "!" goes back on the heap.

      Line 2: ...
      Heap:   d i m oo rr t y  (9)
    This line can be finished.
    """
  _ = answer(edit game, "/finish")
  expect game.poem.lines.size == 2 and game.poem.lines[0] == "dirty room"
}

test "a finished line of the partner's words is a finish, whatever marks stand in it" {
  var game = Game.new("dormitory", Partner.new(lexicon.words, :dreamy, search_steps: 0))
  expect game.take_replies().last() == verdict(:unknown)
  expect answer(edit game, "( dirty - room 101").ends_with("This line can be finished.")
}

// Any digit or punctuation in ASCII.
fn mark_of(pick: u8) -> Text {
  signs = `!"#$%&'()*+,-./0123456789:;<=>?@[\]^_{|}~` + "`"
  "{Char(signs[Int(pick) % signs.size])}".repeat(1 + Int(pick) / 128)
}

// Each move is a word between two runs of marks. The partner has no words, so it always passes.
test "marks stay where they're typed, are never new, and come back one at a time" (
  moves: List<(List<u8>, List<u8>)>,
) {
  var game = Game.new("owl".repeat(moves.size + 1), Partner.new([], :plain))
  var line = List<Text>()
  for (before, after) in moves {
    typed = before.map(mark_of) + ["owl"] + after.map(mark_of)
    expect answer(edit game, typed.join(" ")).count("is new to me") == 1
    line.extend(typed)
    expect game.poem.draft == line.join(" ")
  }

  while line.pop() is some(latest) {
    expect answer(edit game, "/undo").starts_with("\"{latest}\" goes back on the heap.\n")
    expect game.poem.draft == line.join(" ")
  }
}

test "each mark can open a move, in the middle of a line too" {
  mark = mark_of(u8(each(0..42)))
  var game = Game.new("owl owl owl", Partner.new([], :plain))
  for _ in 0..2 { _ = answer(edit game, "{mark} owl") }
  expect game.poem.draft == "{mark} owl {mark} owl"
}

// Teaching and banning

test "a word that's learned is the partner's own, spelled as it was first" {
  var game = new_game("Kim")
  expect answer(edit game, "/learn Kim MIK KIM") == """
    I know: kim mik.

      Line 1: ...
      Heap:   i k m  (3)
    This line can be finished.
    """
  _ = answer(edit game, "/learn noun: kIM")
  expect answer(edit game, "/hint").contains("  Kim            uses the last letter")
  expect not answer(edit game, "mik").contains("is new to me")
}

test "an apostrophe or a hyphen in a learned word takes no letter" {
  var game = Game.new("I'm hi-fi", Partner.new([], :plain))
  _ = answer(edit game, "/learn I'm hi-fi")
  hints = answer(edit game, "/hint")
  expect hints.contains("  I'm            leaves a finish")
  expect hints.contains("  hi-fi          leaves a finish")
  expect planner.plans(
    "",
    Letters.of("im"),
    planner.Taste { mood: :plain },
    game.partner.vocabulary,
  ).size == 1
}

test "the partner's grammar uses a learned word by its kind, whoever lays it" {
  var game = new_game("zorbs tea")
  _ = answer(edit game, "/learn noun: zorb")
  expect grammar.readings("the zorbs", game.partner.vocabulary)
    == grammar.readings("the owls", built_in)
  for (kind, line) in [("noun", "we, zorb"), ("verb", "we zorb")] {
    game = new_game("we zorb")
    _ = answer(edit game, "/learn {kind}: zorb")
    _ = answer(edit game, "we")
    expect game.poem.lines == [line]
  }
}

test "a learned word's capital doesn't hide its vowel from \"an\"" {
  var game = new_game("an Uzq")
  _ = answer(edit game, "/learn noun: Uzq")
  _ = answer(edit game, "an")
  expect game.poem.lines == ["an Uzq"]
}

test "a finished line is a finish once its words are learned" {
  var game = Game.new("zorb quix", Partner.new(lexicon.words, :dreamy, search_steps: 0))
  expect answer(edit game, "quix zorb").ends_with(verdict(:unknown))
  expect answer(edit game, "/learn zorb quix").ends_with("This line can be finished.")
}

test "a banned word stays laid, and isn't new when the player lays it" {
  var game = new_game("zorb rat rat zorb")
  _ = answer(edit game, "rat")
  expect answer(edit game, "/ban rat zorb").starts_with("I won't lay: rat zorb.\n\n  Line 1: rat ")
  while not game.poem.draft.is_empty() { _ = answer(edit game, "/undo") }
  expect not answer(edit game, "Zorb, rat rat zorb").contains("is new to me")
  expect answer(edit game, "/words") == "Learned: none\nBanned: rat zorb"
}

test "a finish that has no banned word outlasts a ban, though no search could find it again" {
  var game = Game.new("Ada Lovelace", Partner.new(lexicon.words, :dreamy, search_steps: 0))
  hints = answer(edit game, "/hint").lines().map(hint => "{hint.trim().cut(' ').0}")
  expect answer(edit game, "/ban {hints[0]}").ends_with("This line can be finished.")
  _ = answer(edit game, "/finish")
  expect game.poem.lines.size == 1 and not words_of(game.poem.lines[0]).has(hints[0])
}

test "a finished line is a finish just while none of its words is banned" {
  var game = Game.new("dormitory", Partner.new(lexicon.words, :dreamy, search_steps: 0))
  for line in ["dirty room", "my rid root"] { _ = answer(edit game, line) }
  expect answer(edit game, "/ban room").ends_with("This line can be finished.")
  expect answer(edit game, "/ban root").ends_with(verdict(:unknown))
  expect answer(edit game, "/learn room").ends_with("This line can be finished.")
}

// Repeats

test "/finish lays a different line each time" {
  var game = new_game("William Shakespeare")
  for _ in 0..3 { _ = answer(edit game, "/finish") }
  expect Set.of(game.poem.lines).size == 3
}

test "ten times /finish on listen gives ten different lines, with its favorites first" {
  var game = new_game("listen")
  for _ in 0..10 { _ = answer(edit game, "/finish") }
  expect game.poem.lines[..3] == ["tinsel", "inlets", "let sin"]
  expect Set.of(game.poem.lines.map(plainly)).size == 10
  expect game.poem.lines.has("silent") and game.poem.lines.has("lets in")
}

test "for a new line it leaves its mood, and lays a word of the title or one that was taken back" {
  var game = Game.new("earth", Partner.new(words_named(["earth", "heart"]), :tender))
  for typed in ["heart", "earth", "/undo"] { _ = answer(edit game, typed) }
  _ = answer(edit game, each("/finish", "/pass"))
  expect game.poem.lines == ["heart", "earth"]
}

test "when it can neither plan nor search, it puts a line's words in a new order" {
  line = "jazz quiz ".repeat(100) + "box"
  var game = Game.new(line, Partner.new(lexicon.words, :plain, search_steps: 0))
  _ = answer(edit game, line)
  for _ in 0..2 { _ = answer(edit game, "/finish") }
  expect Set.of(game.poem.lines).size == 3
}

test "when it can't plan and no order is new, it searches for other words" {
  // Its favorite words are all dead ends, and the line is too long to plan.
  var game = Game.new("ab".repeat(301), Partner.new([], :plain))
  _ = answer(edit game, "/learn {"ab".repeat(301)} {"ba".repeat(301)}")
  _ = answer(edit game, "/learn noun: {List.filled_by(9, at => "a".repeat(at + 1)).join(" ")}")
  for _ in 0..2 { _ = answer(edit game, each("/finish", "/pass")) }
  expect game.poem.lines.sorted() == ["ab".repeat(301), "ba".repeat(301)]
}

test "with only repeats left it answers with a pass, but keeps its promise when it's asked" {
  var game = new_game("dormitory")
  for typed in ["dirty room", "dirty moor"] { _ = answer(edit game, typed) }
  expect answer(edit game, "dirty") == """
    I pass. I see no word that would help.

      Line 3: dirty ...
      Heap:   m oo r  (4)
    This line can be finished.
    """
  _ = answer(edit game, each("/finish", "/pass", "room"))
  expect game.poem.lines.size == 3 and game.poem.lines[2] is "dirty room" | "dirty moor"
}

test "it doesn't answer with a word that can only lead to a repeat" {
  var game = Game.new("my rid root", Partner.new(words_named(["my", "rid", "root"]), :plain))
  for typed in ["my rid root", "my root rid"] { _ = answer(edit game, typed) }
  expect answer(edit game, "my").starts_with("I pass.")
  expect answer(edit game, "/hint").count("leaves a finish") == 2
}

test "a hint leaves out a word that would complete a repeat, and lists another in its place" {
  var game = new_game("listen")
  expect hinted(edit game).has("tinsel")
  _ = answer(edit game, "Tinsel!")
  expect hinted(edit game).size == hint_count and not hinted(edit game).has("tinsel")
}

test "a hint doesn't say that no word fits when the only one would repeat a line" {
  var game = new_game("I")
  _ = answer(edit game, "i")
  expect answer(edit game, "/hint") == "Any word of mine that fits this heap would repeat a line."
}

test "a word that can only lead to a repeat is hinted after those that lead to a new line" {
  var game = Game.new("dormitory", Partner.new(words_named(["dirty", "room", "moor"]), :plain))
  for typed in ["dirty room", "dirty moor"] { _ = answer(edit game, typed) }
  expect hinted(edit game).size == 3
  expect answer(edit game, "/hint").ends_with("  dirty          leaves a finish")
}

test "a word that can only lead to a repeat is still hinted before a dead end" {
  var game = new_game("earth")
  for typed in ["at her", "eh art", "heart", "/mood dark"] { _ = answer(edit game, typed) }
  expect hinted(edit game).has("at") and not answer(edit game, "/hint").contains("no finish")
}

test "a word with a new line behind it is hinted before one that leads only to a repeat" {
  var game = new_game("morose")
  for _ in 0..4 { _ = answer(edit game, "/finish") }
  expect game.poem.lines == ["morose", "or some", "so more", "some, or"]
  expect hinted(edit game).filter(word => word is "so" | "some").first() == "so"
}

// Words that are taken back

test "a word that's taken back isn't laid again at once" {
  var game = new_game("Emily Dickinson")
  _ = answer(edit game, "")
  first = game.poem.draft
  expect answer(edit game, "/undo").starts_with("\"{first}\" goes back on the heap.")
  _ = answer(edit game, "/pass")
  expect game.poem.draft != first and not game.poem.draft.is_empty()
}

test "a word that's taken back from one line isn't avoided in the next" {
  var game = new_game("Emily Dickinson"), fresh = new_game("Emily Dickinson")
  for typed in ["", "/undo", "Emily Dickinson"] { _ = answer(edit game, typed) }
  _ = answer(edit fresh, "Emily Dickinson")
  expect answer(edit game, "/hint") == answer(edit fresh, "/hint")
}

test "/finish and /undo by turns give a new ending each time" {
  var game = new_game("listen"), endings = Set<Text>()
  for _ in 0..3 {
    _ = answer(edit game, "/finish")
    expect endings.add(game.poem.lines[0])
    _ = answer(edit game, "/undo")
  }
}

test "/finish lays neither of two words that were taken back" {
  var game = new_game("start wrong")
  _ = answer(edit game, "/finish")
  expect game.poem.lines == ["grown tarts"]
  for typed in ["/undo", "/undo", "/finish"] { _ = answer(edit game, typed) }
  expect not words_of(game.poem.lines[0]).any(word => word is "grown" | "tarts")
}

test "when it can't plan, it searches for a line with no word that was taken back" {
  // Its favorite words are all dead ends, and the line is too long to plan.
  var game = Game.new("ab".repeat(301), Partner.new([], :plain))
  _ = answer(edit game, "/learn {"ab".repeat(301)} {"ba".repeat(301)}")
  _ = answer(edit game, "/learn noun: {List.filled_by(9, at => "a".repeat(at + 1)).join(" ")}")
  for typed in ["ab".repeat(301), "/undo"] { _ = answer(edit game, typed) }
  typed = each("/finish", "/pass", "/hint")
  expect answer(edit game, typed).contains("ba".repeat(301))
}

test "it keeps a promise with a word that was taken back, when it can neither plan nor search" {
  line = "jazz quiz ".repeat(100) + "box"
  var game = Game.new(line, Partner.new(lexicon.words, :plain, search_steps: 0))
  for typed in [line, "jazz quiz"] { _ = answer(edit game, typed) }
  while not game.poem.draft.is_empty() { _ = answer(edit game, "/undo") }
  _ = answer(edit game, "/finish")
  expect Set.of(game.poem.lines.map(plainly)).size == 2
}

test "on a hard heap, it searches behind its favorites for a line with no word taken back" {
  var game = new_game("Grzegorz Khrushchev Fitzgerald sprite")
  _ = answer(edit game, "/finish")
  first = words_of(game.poem.lines[0])
  for _ in first { _ = answer(edit game, "/undo") }
  _ = answer(edit game, "/finish")
  expect not words_of(game.poem.lines[0]).any(word => first.has(word))
}
