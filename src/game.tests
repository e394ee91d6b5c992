import ./grammar
import ./models {
  can_be_finished, can_be_new, crossed_off, has_line, heap_after, plainly, sorted_letters,
}
import ./planner
import ./samples { built_in }

fn new_game(sentence: Str) -> Game { Game.new(sentence, Partner.new(lexicon.words, :dreamy)) }

// Plays one typed line, and returns what the game says to it.
fn Game.answer(edit self, typed: Str) -> Text {
  _ = @take_replies()
  @play(command.parse(typed))
  @take_replies().join("\n")
}

test "warns as soon as a word leaves awkward letters" {
  var game = new_game("the quiet sun")
  expect not game.take_replies().join("\n").contains("Careful")
  expect game.answer("nut us").contains("Careful: there's a q with no u to go with it.")
}

test "the partner answers a word with one of its own" {
  var game = new_game("Dormitory")
  expect game.answer("dirty") == """
    I lay "room".
    Every letter is used! The line joins the poem.

        Dormitory
        ~~~~~~~~~
        dirty room

      Line 2: ...
      Heap:   d i m oo rr t y  (9)
    This line can be finished.
    """
}

test "in a dead end the partner passes, and the player's own word can still finish" {
  var game = new_game("quiz Zelda")
  reply = game.answer("deal")
  expect reply.starts_with("I pass.") and reply.ends_with(verdict(:dead_end))
  expect game.answer("Zuqiz").starts_with("\"Zuqiz\" is new to me")
  expect game.poem.lines == ["deal Zuqiz"]
}

test "the partner passes rather than answer a word with a dead end, and the word stays laid" {
  var game = new_game("owl Khrushchev Krzysztof Vivaldi")
  reply = game.answer("owl")
  expect reply.starts_with("I pass. I see no word that would help.\n")
  expect reply.ends_with(verdict(:unknown)) and game.poem.draft == "owl"
}

test "a partner whose search is cut short says that it doesn't know" {
  var game = Game.new("quiz Zelda", Partner.new(lexicon.words, :dreamy, search_steps: 10))
  expect game.take_replies().last()
    == "My search was cut short, so I don't know if there's a finish."
}

test "a word that's taken back isn't laid again at once" {
  var game = new_game("Emily Dickinson")
  _ = game.answer("")
  first = game.poem.draft
  expect game.answer("/undo").starts_with("\"{first}\" goes back on the heap.")
  _ = game.answer("/pass")
  expect game.poem.draft != first and not game.poem.draft.is_empty()
}

test "a word that's taken back from one line isn't avoided in the next" {
  var game = new_game("Emily Dickinson"), fresh = new_game("Emily Dickinson")
  for typed in ["", "/undo", "Emily Dickinson"] { _ = game.answer(typed) }
  _ = fresh.answer("Emily Dickinson")
  expect game.answer("/hint") == fresh.answer("/hint")
}

test "the partner puts a comma before a new clause, and doesn't read it out" {
  var game = new_game("wolves weep oh")
  expect game.answer("wolves weep").starts_with("I lay \"ho\".\n")
  expect game.poem.lines == ["wolves weep, ho"]
}

test "the partner puts no comma after a mark or a dash" {
  typed = each("via -", "via-", "via 101")
  var game = new_game("Zoe Davis")
  expect game.answer(typed).starts_with("I lay \"dozes\".\n")
  expect game.poem.lines == ["{typed} dozes"]
}

test "the partner doesn't double a comma that's inside quotes" {
  var game = new_game("Mark Twain")
  for typed in [`"ink,"`, "/finish"] { _ = game.answer(typed) }
  expect game.poem.lines[0].starts_with(`"ink," `)
}

test "the partner keeps its promise after a line's last mark is taken back" {
  var game = new_game("dormitory")
  _ = game.answer("dirty room !")
  expect game.answer("/undo") == """
    "!" goes back on the heap.

      Line 2: ...
      Heap:   d i m oo rr t y  (9)
    This line can be finished.
    """
  _ = game.answer("/finish")
  expect game.poem.lines.size == 2 and game.poem.lines[0] == "dirty room"
}

test "a finished line of the partner's words is a finish, whatever marks stand in it" {
  var game = Game.new("dormitory", Partner.new(lexicon.words, :dreamy, search_steps: 0))
  expect game.take_replies().last() == verdict(:unknown)
  expect game.answer("( dirty - room 101").ends_with("This line can be finished.")
}

test "the same moves get the same replies" {
  var game = new_game("Margaret Thatcher"), again = new_game("Margaret Thatcher")
  for typed in ["/hint", "", "/undo", "the", "/finish"] {
    expect game.answer(typed) == again.answer(typed)
  }
}

test "a hint says where each word leads, and lays nothing" {
  var game = new_game("r a t s k")
  hints = game.answer("/hint").lines().map(line => line.words().list().join(" "))
  expect hints.size == hint_count and hints[0] == "stark uses the last letter"
  expect hints[1..].all(hint => hint.ends_with("leaves no finish in my words"))
  expect game.poem == Poem.new("r a t s k")
  game = new_game("az")
  expect game.answer("/hint") == "  a              leaves no finish in my words"
  game = new_game("zzq")
  expect game.answer("/hint") == "None of my words fits this heap."
}

test "a hint whose search is cut short says that it doesn't know" {
  var game = Game.new("quiz Zelda", Partner.new(lexicon.words, :dreamy, search_steps: 10))
  hints = game.answer("/hint").lines()
  expect hints.size == hint_count
  expect hints.all(hint => hint.ends_with(" I don't know where it leads"))
}

test "a hint that says that it leaves a finish does" {
  var game = new_game("Ada Lovelace")
  hint = game.answer("/hint").lines()[each(0..hint_count)]
  (word, some(meaning)) = hint.trim().cut(' ') else panic("a hint has a word and a meaning")
  expect meaning.trim() == "leaves a finish"
  reply = game.answer(word)
  if game.poem.lines.is_empty() {
    expect reply.ends_with("This line can be finished.")
    _ = game.answer("/finish")
  }

  expect game.poem.lines.size == 1 and game.poem.lines[0].starts_with(word)
}

test "/finish lays a different line each time" {
  var game = new_game("William Shakespeare")
  for _ in 0..3 { _ = game.answer("/finish") }
  expect Set.of(game.poem.lines).size == 3
}

test "/finish lays nothing without a finish" {
  var game = new_game("quiz Zelda")
  expect game.answer("/finish").starts_with("I have no finish to lay.")
  expect game.poem == Poem.new("quiz Zelda")
}

test "a finish that a hint found is still there in another mood" {
  var game = new_game("Victor Wolfgang Krzysztof Kafka Grzegorz")
  expect game.take_replies().last() == verdict(:unknown)
  expect game.answer("/hint").contains("leaves a finish")
  _ = game.answer("/mood dark")
  _ = game.answer("/finish")
  expect game.poem.lines.size == 1
}

test "taking back one of the partner's words doesn't lose the finish that it led to" {
  var game = new_game("Vivaldi Jovovich Jovovich Fitzgerald")
  expect game.take_replies().last() == verdict(:unknown)
  expect game.answer("/pass").ends_with("This line can be finished.")
  expect game.answer("/undo").ends_with("This line can be finished.")
  _ = game.answer("/finish")
  expect game.poem.lines.size == 1
}

test "once the partner has laid a whole line, it knows that the next can be finished" {
  var game = new_game("Jovovich Gorbachev Vivaldi Schwartz")
  expect game.take_replies().last() == verdict(:unknown)
  for _ in 0..3 { _ = game.answer("/pass") }
  reply = game.answer("/finish")
  expect game.poem.lines.size == 1 and reply.ends_with("This line can be finished.")
}

test "the partner can spell the forms of abhor" {
  (right, wrong) = each(("abhorred", "abhored"), ("abhorring", "abhoring"))
  var game = new_game(right)
  expect not game.answer(right).contains("is new to me")
  expect game.answer(wrong).contains("is new to me")
}

test "the chosen mood shows in the partner's line" {
  mood = each(Mood.all.filter(other => other is not :plain))
  var game = new_game("Mosaic of Broken Words, and a letter")
  expect game.answer("/mood {mood.name}").starts_with("I'm in a {mood.name} mood")
  expect game.answer("/mood").contains("* {mood.name}")
  _ = game.answer("/finish")
  suited = game.poem.lines[0].words()
    .filter(word => built_in.find(word) is some(known) and known.moods.has(mood))
  expect suited.size >= 2
}

table Sentence | text: Str {
  short        | "Ada Lovelace"
  awkward      | "Jack Kelly, Esq."
  accented     | "Zoë Brontë"
  single       | "I"
}

type Move = lay_letters(from: u8, count: u8) | lay_hint(u8) | lay_zebra | pass | undo | finish

fn Game.typed_for(edit self, move: Move) -> Text {
  match move {
    :lay_letters(from, count) => {
      heap = @poem.heap().piles().replace(" ", "")
      heap[Int(from) % heap.size..].first_bytes(Int(count) % 4 + 1) + ","
    }
    :lay_hint(choice) => {
      hints = @partner.suggest(@poem, hint_count)
      if hints.is_empty() { "" } else { @partner.word(hints[Int(choice) % hints.size].pick).text }
    }
    :lay_zebra => "zebra"
    :pass => "/pass"
    :undo => "/undo"
    :finish => "/finish"
  }
}

test "in any game, letters are kept and so are the partner's promises" (
  sentence: Sentence,
  moves: List<Move>,
  is_hurried: Bool,
) {
  original = command.parse_sentence(sentence.text)
  steps = if is_hurried { 0 } else { partner.usual_search_steps }
  var game = Game.new(original, Partner.new(lexicon.words, :dreamy, steps))
  var is_promised = game.take_replies().has(verdict(:finishable([])))
  for move in moves.first_items(10) {
    before = game.poem
    reply = game.answer(game.typed_for(move)) catch _ {
      expect game.poem == before
      continue
    }

    was_promised = is_promised
    is_promised = reply.ends_with("This line can be finished.")
    is_finished = game.poem.lines.size > before.lines.size
    if was_promised and move is :finish { expect is_finished }
    if was_promised and move is :pass {
      expect is_finished or (is_promised and game.poem.draft != before.draft)
    }

    expect sorted_letters(game.poem.draft + game.poem.heap().piles()) == sorted_letters(original)
    for line in game.poem.lines { expect sorted_letters(line) == sorted_letters(original) }
  }
}

// The game as a player would follow it on paper, from what they type and what's printed.
type Paper { sentence: Text, lines: List<List<Text>> = [], draft: List<Text> = [] }

// Commas are left out, since the partner adds its own.
fn words_of(text: Str) -> List<Text> { text.replace(",", "").words().map(word => "{word}") }

// What's left of the sentence after these words, or none if it's short of a letter.
fn Paper.left_after(self, words: [Text]) -> List<u8>? {
  crossed_off(sorted_letters(@sentence), words.join(""))
}

fn Paper.lay(edit self, words: Str) {
  @draft.extend(words_of(words))
  left = @left_after(@draft) else panic("\"{words}\" isn't in the heap")
  if left.is_empty() { @lines.push(replace(edit @draft, [])) }
}

fn Paper.take_back(edit self) -> Text? {
  if @draft.is_empty() { @draft = try @lines.pop() }
  latest = @draft.pop()
  @lay("")  // A line that has lost only a mark still uses every letter.
  latest
}

table Typing | typed: Str {
  word       | "sun"
  two_words  | "Rat, eats"
  made_up    | ",t"
  whole_line | "tears stun at"
  marked     | "( at -"
  numbered   | "101 sun"
  exclaimed  | "tears - stun at ! ?"
  too_much   | "star zebra"
  enter      | ""
  finish     | "/finish"
  undo       | "/undo"
  hint       | "/hint"
  mood       | "/mood dark"
}

test "what's printed agrees with a game on paper" (typings: List<Typing>) {
  var game = new_game("Rats eat nuts!"), paper = Paper { sentence: "Rats eat nuts!" }
  for typing in typings.first_items(16) {
    is_words = not typing.typed.is_empty() and not typing.typed.starts_with("/")
    taken_back = if typing is :undo { paper.take_back() } else { none }
    is_refused = (typing is :undo and taken_back is none)
      or (is_words and paper.left_after(paper.draft + words_of(typing.typed)) is none)
    reply = game.answer(typing.typed) catch _ {
      expect is_refused
      continue
    }

    expect not is_refused
    if is_words { paper.lay(typing.typed) }
    if taken_back is some(word) { expect words_of(reply)[0] == "\"{word}\"" }
    for line in reply.lines() {
      if line.strip_prefix("I lay ") is some(quoted) {
        laid = quoted.trim_prefix("\"").trim_suffix("\".")
        expect words_of(laid).all(word => lexicon.words.any(known => known.text == word))
        expect typing is :finish or words_of(laid).size == 1
        paper.lay(laid)
      }
    }

    if typing is not :hint | :mood {
      board = reply.cut_text("  Line ").1?.lines() else panic("the board wasn't shown")
      left = paper.left_after(paper.draft) else panic("the line is in the heap")
      expect words_of(board[0]) == ["{paper.lines.size + 1}:"] + paper.draft + ["..."]
      expect board[1].replace(" ", "") == "Heap:{left.utf8_lossy()}({left.size})"
    }

    poem = game.answer("/poem").lines()
    expect poem.last_items(max(poem.size - 3, 0)).map(line => words_of(line)) == paper.lines
  }
}

fn is_own_or_mark(word: Str) -> Bool {
  built_in.find(word) is not none or sorted_letters(word).is_empty()
}

// With no steps to search, all that the partner knows is what it has planned or seen laid.
test "the partner knows of every finish that the game has shown it" (typings: List<Typing>) {
  var game = Game.new("Rats eat nuts!", Partner.new(lexicon.words, :dreamy, search_steps: 0))
  var is_promised = false
  for typing in typings.first_items(16) {
    before = game.poem
    reply = game.answer(typing.typed) catch _ { continue }
    if typing is :hint and reply.contains("leaves a finish") { is_promised = true }
    if typing is :hint | :mood { continue }

    was_promised = replace(edit is_promised, reply.ends_with("This line can be finished."))
    if was_promised and typing is :finish { expect game.poem.lines.size > before.lines.size }
    if was_promised and typing is :undo and before.draft.words().last() is some(word) {
      expect is_promised or not is_own_or_mark(word)
    }

    if game.poem.draft.is_empty() {
      expect is_promised or not game.poem.lines.any(line => line.words().all(is_own_or_mark))
    }
  }
}

// Any digit or punctuation in ASCII.
fn mark_of(pick: u8) -> Text {
  signs = `!"#$%&'()*+,-./0123456789:;<=>?@[\]^_{|}~` + "`"
  "{Char(signs[Int(pick) % signs.size])}".repeat(1 + Int(pick) / 128)
}

// Each move is a word between two runs of marks. The partner has no words, so it always passes.
test "marks stay where they're typed, are never new, and come back one at a time" (
  moves: List<(List<u8>, List<u8>)>,
) {
  var game = Game.new("owl".repeat(moves.size + 1), Partner.new([], :plain))
  var line = List<Text>()
  for (before, after) in moves {
    typed = before.map(mark_of) + ["owl"] + after.map(mark_of)
    expect game.answer(typed.join(" ")).count("is new to me") == 1
    line.extend(typed)
    expect game.poem.draft == line.join(" ")
  }

  while line.pop() is some(latest) {
    expect game.answer("/undo").starts_with("\"{latest}\" goes back on the heap.\n")
    expect game.poem.draft == line.join(" ")
  }
}

test "each mark can open a move, in the middle of a line too" {
  mark = mark_of(u8(each(0..42)))
  var game = Game.new("owl owl owl", Partner.new([], :plain))
  for _ in 0..2 { _ = game.answer("{mark} owl") }
  expect game.poem.draft == "{mark} owl {mark} owl"
}

test "a word that's learned is the partner's own, spelled as it was first" {
  var game = new_game("Kim")
  expect game.answer("/learn Kim MIK KIM") == """
    I know: kim mik.

      Line 1: ...
      Heap:   i k m  (3)
    This line can be finished.
    """
  _ = game.answer("/learn noun: kIM")
  expect game.answer("/hint").contains("  Kim            uses the last letter")
  expect not game.answer("mik").contains("is new to me")
}

test "an apostrophe or a hyphen in a learned word takes no letter" {
  var game = Game.new("I'm hi-fi", Partner.new([], :plain))
  _ = game.answer("/learn I'm hi-fi")
  hints = game.answer("/hint")
  expect hints.contains("  I'm            leaves a finish")
  expect hints.contains("  hi-fi          leaves a finish")
  expect planner.plans(
    "",
    Letters.of("im"),
    planner.Taste { mood: :plain },
    game.partner.vocabulary,
  ).size == 1
}

test "the partner's grammar uses a learned word by its kind, whoever lays it" {
  var game = new_game("zorbs tea")
  _ = game.answer("/learn noun: zorb")
  expect grammar.readings("the zorbs", game.partner.vocabulary)
    == grammar.readings("the owls", built_in)
  for (kind, line) in [("noun", "we, zorb"), ("verb", "we zorb")] {
    game = new_game("we zorb")
    _ = game.answer("/learn {kind}: zorb")
    _ = game.answer("we")
    expect game.poem.lines == [line]
  }
}

test "a learned word's capital doesn't hide its vowel from \"an\"" {
  var game = new_game("an Uzq")
  _ = game.answer("/learn noun: Uzq")
  _ = game.answer("an")
  expect game.poem.lines == ["an Uzq"]
}

test "a finished line is a finish once its words are learned" {
  var game = Game.new("zorb quix", Partner.new(lexicon.words, :dreamy, search_steps: 0))
  expect game.answer("quix zorb").ends_with(verdict(:unknown))
  expect game.answer("/learn zorb quix").ends_with("This line can be finished.")
}

test "a banned word stays laid, and isn't new when the player lays it" {
  var game = new_game("zorb rat rat zorb")
  _ = game.answer("rat")
  expect game.answer("/ban rat zorb").starts_with("I won't lay: rat zorb.\n\n  Line 1: rat ")
  while not game.poem.draft.is_empty() { _ = game.answer("/undo") }
  expect not game.answer("Zorb, rat rat zorb").contains("is new to me")
  expect game.answer("/words") == "Learned: none\nBanned: rat zorb"
}

test "a finish that has no banned word outlasts a ban, though no search could find it again" {
  var game = Game.new("Ada Lovelace", Partner.new(lexicon.words, :dreamy, search_steps: 0))
  hints = game.answer("/hint").lines().map(hint => "{hint.trim().cut(' ').0}")
  expect game.answer("/ban {hints[0]}").ends_with("This line can be finished.")
  _ = game.answer("/finish")
  expect game.poem.lines.size == 1 and not words_of(game.poem.lines[0]).has(hints[0])
}

test "a finished line is a finish just while none of its words is banned" {
  var game = Game.new("dormitory", Partner.new(lexicon.words, :dreamy, search_steps: 0))
  for line in ["dirty room", "my rid root"] { _ = game.answer(line) }
  expect game.answer("/ban room").ends_with("This line can be finished.")
  expect game.answer("/ban root").ends_with(verdict(:unknown))
  expect game.answer("/learn room").ends_with("This line can be finished.")
}

const only_repeats_fit = "Any word of mine that fits this heap would repeat a line."

const pool: List<Text> = ["at", "sat", "tea", "eat", "set", "a", "Te's", "a-t", "AT", "Stae", "t"]

type Turn = learn(u8) | ban(u8) | lay(u8) | pass | finish | undo | hint

fn pooled(choice: u8) -> Text { pool[Int(choice) % pool.size] }

fn Turn.typed(self) -> Text {
  match self {
    :learn(choice) => "/learn {pooled(choice)}"
    :ban(choice) => "/ban {pooled(choice)}"
    :lay(choice) => pooled(choice)
    :pass => "/pass"
    :finish => "/finish"
    :undo => "/undo"
    :hint => "/hint"
  }
}

fn expect_true_hint(hint: Str, poem: Poem, allowed: [Text]) {
  heap = sorted_letters(poem.heap().piles())
  if hint == "None of my words fits this heap." {
    expect allowed.all(word => crossed_off(heap, word) is none)
    return
  }

  if hint == only_repeats_fit {
    fitting = allowed.filter(word => crossed_off(heap, word) is not none)
    expect not fitting.is_empty() and fitting.all(word => has_line(poem, "{poem.draft} {word}"))
    return
  }

  word = hint.trim().cut(' ').0
  expect not has_line(poem, "{poem.draft} {word}")
  rest = crossed_off(heap, word) else panic("\"{word}\" isn't in the heap")
  expect allowed.has(word.lower_ascii())
  expect can_be_finished(rest, allowed) != hint.ends_with("leaves no finish in my words")
}

test "whatever is taught and banned, all that it says is true of the words it may lay" (
  turns: List<Turn>,
) {
  var allowed = Set.of(pool[..5]), latest = Map<Text, Bool>()
  words = lexicon.words.filter(word => allowed.has(word.text))
  var game = Game.new("a state", Partner.new(words, :plain))
  for turn in turns.first_items(24) {
    if turn is :learn(choice) | :ban(choice) {
      name = pooled(choice).lower_ascii()
      latest[name] = turn is :learn(_)
      if turn is :learn(_) { allowed.add(name) } else { allowed.swap_remove(name) }
    }

    before = game.poem
    reply = game.answer(turn.typed()) catch _ { continue }
    heap = sorted_letters(game.poem.heap().piles())
    if turn is :hint {
      for hint in reply.lines() { expect_true_hint(hint, game.poem, allowed.keys()) }
      continue
    }

    expect reply.ends_with(
      verdict(if can_be_finished(heap, allowed.keys()) { :finishable([]) } else { :dead_end })
    )
    if turn is :finish {
      expect (game.poem != before)
        == can_be_finished(sorted_letters(before.heap().piles()), allowed.keys())
    }

    for line in reply.lines() {
      laid = line.strip_prefix("I lay \"")?.trim_suffix("\".") else ""
      expect words_of(laid).all(word => allowed.has(word.lower_ascii()))
    }
  }

  lines = [true, false].map(is_learned => {
    listed(latest.keys().filter(name => latest.get(name) == is_learned).sorted())
  })

  expect game.answer("/words") == "Learned: {lines[0]}\nBanned: {lines[1]}"
}

fn Game.hinted(edit self) -> List<Text> {
  @answer("/hint").lines().map(hint => "{hint.trim().cut(' ').0}")
}

test "a hint leaves out a word that would complete a repeat, and lists another in its place" {
  var game = new_game("listen")
  expect game.hinted().has("tinsel")
  _ = game.answer("Tinsel!")
  expect game.hinted().size == hint_count and not game.hinted().has("tinsel")
}

test "a hint doesn't say that no word fits when the only one would repeat a line" {
  var game = new_game("I")
  _ = game.answer("i")
  expect game.answer("/hint") == only_repeats_fit
}

test "ten times /finish on listen gives ten lines, and begins as it always did" {
  var game = new_game("listen")
  for _ in 0..10 { _ = game.answer("/finish") }
  expect game.poem.lines[..3] == ["tinsel", "inlets", "let sin"]
  expect Set.of(game.poem.lines.map(plainly)).size == 10
  expect game.poem.lines.has("silent") and game.poem.lines.has("lets in")
}

test "for a new line it leaves its mood, and lays a word of the title or one that was taken back" {
  var game = Game.new("earth", Partner.new(words_named(["earth", "heart"]), :tender))
  for typed in ["heart", "earth", "/undo"] { _ = game.answer(typed) }
  _ = game.answer(each("/finish", "/pass"))
  expect game.poem.lines == ["heart", "earth"]
}

fn words_named(texts: [Str]) -> List<Word> { lexicon.words.filter(word => texts.has(word.text)) }

test "a word that can only lead to a repeat is hinted after those that lead to a new line" {
  var game = Game.new("dormitory", Partner.new(words_named(["dirty", "room", "moor"]), :plain))
  for typed in ["dirty room", "dirty moor"] { _ = game.answer(typed) }
  expect game.hinted().size == 3
  expect game.answer("/hint").ends_with("  dirty          leaves a finish")
}

test "when it can neither plan nor search, it puts a line's words in a new order" {
  line = "jazz quiz ".repeat(100) + "box"
  var game = Game.new(line, Partner.new(lexicon.words, :plain, search_steps: 0))
  _ = game.answer(line)
  for _ in 0..2 { _ = game.answer("/finish") }
  expect Set.of(game.poem.lines).size == 3
}

test "when it can't plan and no order is new, it searches for other words" {
  // Its favorite words are all dead ends, and the line is too long to plan.
  var game = Game.new("ab".repeat(301), Partner.new([], :plain))
  _ = game.answer("/learn {"ab".repeat(301)} {"ba".repeat(301)}")
  _ = game.answer("/learn noun: {List.filled_by(9, at => "a".repeat(at + 1)).join(" ")}")
  for _ in 0..2 { _ = game.answer(each("/finish", "/pass")) }
  expect game.poem.lines.sorted() == ["ab".repeat(301), "ba".repeat(301)]
}

test "with only repeats left it answers with a pass, but keeps its promise when it's asked" {
  var game = new_game("dormitory")
  for typed in ["dirty room", "dirty moor"] { _ = game.answer(typed) }
  expect game.answer("dirty") == """
    I pass. I see no word that would help.

      Line 3: dirty ...
      Heap:   m oo r  (4)
    This line can be finished.
    """
  _ = game.answer(each("/finish", "/pass", "room"))
  expect game.poem.lines.size == 3 and game.poem.lines[2] is "dirty room" | "dirty moor"
}

test "it doesn't answer with a word that can only lead to a repeat" {
  var game = Game.new("my rid root", Partner.new(words_named(["my", "rid", "root"]), :plain))
  for typed in ["my rid root", "my root rid"] { _ = game.answer(typed) }
  expect game.answer("my").starts_with("I pass.")
  expect game.answer("/hint").count("leaves a finish") == 2
}

table Verse  | typed: Str {
  finish     | "/finish"
  finish_too | "/FINISH"
  pass       | "/pass"
  enter      | ""
  undo       | "/undo"
  hint       | "/hint"
  word       | "at"
  stopped    | "Tea!"
  marked     | "at -"
  whole_line | "eat,At"
  learn      | "/learn Ta"
  ban        | "/ban tea"
}

// The heap has so few lines that they soon run out.
test "it repeats a line only when it's asked and a slow model has no new one" (
  verses: List<Verse>,
) {
  var words = Set<Text>.of(["at", "tea", "eat"])
  var game = Game.new("at tea", Partner.new(words_named(["at", "tea", "eat"]), :plain))
  for verse in verses.first_items(40) {
    if verse is :learn { words.add("ta") }
    if verse is :ban { words.swap_remove("tea") }
    before = game.poem
    reply = game.answer(verse.typed) catch _ { continue }
    if verse is :hint {
      for hint in reply.lines() { expect_true_hint(hint, before, words.keys()) }
    }

    if verse is :hint | :undo | :learn | :ban { continue }
    is_asked = verse is :finish | :finish_too | :pass | :enter
    given = if is_asked { before.draft } else { letters.joined(before.draft, verse.typed) }
    line = game.poem.lines.get(before.lines.size) else game.poem.draft
    if can_be_new(before, given, words.keys()) {
      expect can_be_new(before, line, words.keys())
      expect line != given or sorted_letters(given) == sorted_letters(before.original)
    } else if is_asked {
      expect (line != given) == can_be_finished(sorted_letters(before.heap().piles()), words.keys())
    } else {
      expect line == given
    }
  }
}

test "a word that can only lead to a repeat is still hinted before a dead end" {
  var game = new_game("earth")
  for typed in ["at her", "eh art", "heart", "/mood dark"] { _ = game.answer(typed) }
  expect game.hinted().has("at") and not game.answer("/hint").contains("no finish")
}

test "/finish and /undo by turns give a new ending each time" {
  var game = new_game("listen"), endings = Set<Text>()
  for _ in 0..3 {
    _ = game.answer("/finish")
    expect endings.add(game.poem.lines[0])
    _ = game.answer("/undo")
  }
}

const anagrams: List<Str> = ["tinsel", "inlets", "silent", "listen"]

fn anagram_game() -> Game {
  Game.new("listen", Partner.new(words_named(anagrams), :dreamy))
}

type Retry = lay(u8) | finish | undo

// Each line is one word, so any word that's taken back reopens a line.
test "each line keeps what's taken back from it, and no other line minds" (retries: List<Retry>) {
  var game = anagram_game(), taken_back = Map<Int, List<Text>>()
  for retry in retries.first_items(30) {
    lines = game.poem.lines
    match retry {
      :lay(choice) => _ = game.answer(anagrams[Int(choice) % anagrams.size])
      :undo => {
        word = lines.last() else continue
        taken_back.get_or_insert(lines.size - 1, []).push(word)
        _ = game.answer("/undo")
      }
      :finish => {
        unwanted = taken_back.get(lines.size) else []
        fresh = anagrams.filter(word => not lines.has(word) and not unwanted.has(word))

        // In this game, no word has been taken back from any other line.
        var twin = anagram_game()
        for typed in lines + unwanted.flat_map(word => [word, "/undo"]) { _ = twin.answer(typed) }
        _ = game.answer("/finish")
        _ = twin.answer("/finish")
        if not fresh.is_empty() {
          expect fresh.has(game.poem.lines[lines.size]) and game.poem == twin.poem
        }
      }
    }
  }
}

test "/finish lays neither of two words that were taken back" {
  var game = new_game("start wrong")
  _ = game.answer("/finish")
  expect game.poem.lines == ["grown tarts"]
  for typed in ["/undo", "/undo", "/finish"] { _ = game.answer(typed) }
  expect not words_of(game.poem.lines[0]).any(word => word is "grown" | "tarts")
}

// Heaps that the slow model can finish in every way, each with two words to teach with no kind.
table Puzzle | sentence: Str | kindless: Str {
  attic      | "attic"       | "tic ta"
  beloved    | "beloved"     | "dev lobe"
  morose     | "morose"      | "mo rose"
  mouse      | "mouse"       | "emu sou"
  freedom    | "freedom"     | "fed orem"
}

fn Game.fitting_words(self) -> List<Text> {
  @partner.vocabulary.words
    .filter(word => word.is_usable(@poem.heap()))
    .map(word => word.text.lower_ascii())
}

fn Puzzle.game(self) -> Game {
  words = lexicon.words.filter(word => word.is_usable(Letters.of(@sentence)))
  Game.new(@sentence, Partner.new(words, :dreamy))
}

type Attempt = lay(u8) | pass | finish | undo | clear_line | hint | learn | change_mood

// The lines that the player types for an attempt.
fn Game.typed_lines(self, attempt: Attempt, puzzle: Puzzle) -> List<Text> {
  words = @fitting_words()
  line = if @poem.draft.is_empty() { @poem.lines.last() else "" } else { @poem.draft }
  match attempt {
    :lay(choice) => if words.is_empty() { [] } else { [words[Int(choice) % words.size]] }
    :pass => ["/pass"]
    :finish => ["/finish"]
    :undo => if line.is_empty() { [] } else { ["/undo"] }
    :clear_line => line.words().map(_ => "/undo")
    :hint => ["/hint"]
    :learn => ["/learn {puzzle.kindless}"]
    :change_mood => ["/mood dark"]
  }
}

test "it keeps clear of what was taken back whenever a slow model has a new line that does" (
  puzzle: Puzzle,
  attempts: List<Attempt>,
) {
  var game = puzzle.game(), taken_back = Map<Int, List<Text>>()
  for attempt in attempts.first_items(30) {
    for typed in game.typed_lines(attempt, puzzle) {
      before = game.poem
      words = game.fitting_words()
      reply = game.answer(typed)
      if typed == "/undo" {
        word = plainly(reply.split('"').list()[1])
        taken_back.get_or_insert(game.poem.lines.size, []).push(word)
      }

      if attempt is not :lay(_) | :pass | :finish | :hint { continue }
      unwanted = taken_back.get(before.lines.size) else []
      fresh = words.filter(word => not unwanted.has(word))
      given = if attempt is :lay(_) { letters.joined(before.draft, typed) } else { before.draft }
      line = if attempt is :hint {
        "{given} {reply.trim().cut(' ').0}"
      } else {
        game.poem.lines.get(before.lines.size) else game.poem.draft
      }

      if can_be_new(before, given, fresh) {
        expect words_of(plainly(line[given.size..])).all(word => fresh.has(word))
        expect can_be_new(before, line, fresh)
        expect line != given or sorted_letters(given) == sorted_letters(before.original)
      } else if attempt is not :hint and can_be_new(before, given, words) {
        expect can_be_new(before, line, words)
        expect line != given or sorted_letters(given) == sorted_letters(before.original)
      } else if attempt is :pass | :finish {
        expect (line != given) == can_be_finished(sorted_letters(before.heap().piles()), words)
      }
    }
  }
}

test "when it can't plan, it searches for a line with no word that was taken back" {
  // Its favorite words are all dead ends, and the line is too long to plan.
  var game = Game.new("ab".repeat(301), Partner.new([], :plain))
  _ = game.answer("/learn {"ab".repeat(301)} {"ba".repeat(301)}")
  _ = game.answer("/learn noun: {List.filled_by(9, at => "a".repeat(at + 1)).join(" ")}")
  for typed in ["ab".repeat(301), "/undo"] { _ = game.answer(typed) }
  typed = each("/finish", "/pass", "/hint")
  expect game.answer(typed).contains("ba".repeat(301))
}

test "it keeps a promise with a word that was taken back, when it can neither plan nor search" {
  line = "jazz quiz ".repeat(100) + "box"
  var game = Game.new(line, Partner.new(lexicon.words, :plain, search_steps: 0))
  for typed in [line, "jazz quiz"] { _ = game.answer(typed) }
  while not game.poem.draft.is_empty() { _ = game.answer("/undo") }
  _ = game.answer("/finish")
  expect Set.of(game.poem.lines.map(plainly)).size == 2
}

test "on a hard heap, it searches behind its favorites for a line with no word taken back" {
  var game = new_game("Grzegorz Khrushchev Fitzgerald sprite")
  _ = game.answer("/finish")
  first = words_of(game.poem.lines[0])
  for _ in first { _ = game.answer("/undo") }
  _ = game.answer("/finish")
  expect not words_of(game.poem.lines[0]).any(word => first.has(word))
}

test "a word with a new line behind it is hinted before one that leads only to a repeat" {
  var game = new_game("morose")
  for _ in 0..4 { _ = game.answer("/finish") }
  expect game.poem.lines == ["morose", "or some", "so more", "some, or"]
  expect game.hinted().filter(word => word is "so" | "some").first() == "so"
}

// Words that lead to a new line, then those that lead only to repeats, and then dead ends.
fn expect_hints_in_order(edit game: Game) {
  words = game.fitting_words()
  order = game.hinted().filter(word => words.has(word.lower_ascii())).map(word => {
    line = "{game.poem.draft} {word}"
    rest = heap_after(game.poem, line)
    (not can_be_new(game.poem, line, words), not can_be_finished(rest, words))
  })

  expect order.is_sorted()
}

test "as a poem's lines run out, the hints stay in a slow model's order" {
  var game = each(Puzzle.all).game()
  for _ in 0..20 {
    expect_hints_in_order(edit game)
    _ = game.answer("/finish")
  }
}

test "whatever is laid and taken back, the hints are in a slow model's order" (
  puzzle: Puzzle,
  attempts: List<Attempt>,
) {
  var game = puzzle.game()
  for attempt in attempts.first_items(30) {
    for typed in game.typed_lines(attempt, puzzle) { _ = game.answer(typed) }
    expect_hints_in_order(edit game)
  }
}
