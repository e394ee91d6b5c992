// Plays games whose moves are drawn at random, and compares them with slow models. Each test draws
// from its own list of moves, which suits its heap, for up to `length` turns.
import sim
import ./command
import ./game { Game, answer, fitting_words, hinted, new_game, words_named }
import ./letters { Letters }
import ./lexicon
import ./models {
  Verdict, can_be_finished, can_be_new, crossed_off, has_line, heap_after, plainly, sorted_letters,
  words_of,
}
import ./partner { Partner }
import ./poem { Poem }
import ./punctuation
import ./samples { built_in }

type Move = lay(Text) | learn(Text) | ban(Text) | pass | finish | undo | hint | change_mood

fn Move.typed(self) -> Text {
  match self {
    :lay(words) => words
    :learn(words) => "/learn {words}"
    :ban(words) => "/ban {words}"
    :pass => sim.one_of<Text>(["/pass", ""])
    :finish => sim.one_of<Text>(["/finish", "/FINISH"])
    :undo => "/undo"
    :hint => "/hint"
    :change_mood => "/mood dark"
  }
}

// Letters and promises

table Sentence | text: Str {
  short        | "Ada Lovelace"
  awkward      | "Jack Kelly, Esq."
  accented     | "Zoë Brontë"
  single       | "I"
}

// Besides the commands, it may lay a run of the heap's letters, a hinted word or too much.
fn any_move(edit game: Game) -> Move {
  match Sim.below(6) {
    0 => {
      heap = game.poem.heap().piles().replace(" ", "")
      :lay(heap[Sim.below(heap.size)..].first_bytes(Sim.below(4) + 1) + ",")
    }
    1 => {
      hints = hinted(edit game)
      if hints.is_empty() { :pass } else { :lay(sim.one_of(hints)) }
    }
    2 => :lay("zebra")
    else => sim.one_of<Move>([:pass, :undo, :finish])
  }
}

test "in any game, letters are kept and so are the partner's promises" (
  sentence: Sentence,
  length: u8,
  is_hurried: Bool,
) {
  original = command.parse_sentence(sentence.text)
  steps = if is_hurried { 0 } else { partner.usual_search_steps }
  var game = Game.new(original, Partner.new(lexicon.words, :dreamy, steps))
  var is_promised = game.take_replies().has(Verdict.finishable.text)
  for _ in 0..min(length, 10) {
    move = any_move(edit game)
    before = game.poem
    reply = answer(edit game, move.typed()) catch _ {
      expect game.poem == before
      continue
    }

    was_promised = is_promised
    is_promised = reply.ends_with("This line can be finished.")
    is_finished = game.poem.lines.size > before.lines.size
    if was_promised and move is :finish { expect is_finished }
    if was_promised and move is :pass {
      expect is_finished or (is_promised and game.poem.draft != before.draft)
    }

    expect sorted_letters(game.poem.draft + game.poem.heap().piles()) == sorted_letters(original)
    for line in game.poem.lines { expect sorted_letters(line) == sorted_letters(original) }
  }
}

// What's printed

// The game as a player would follow it on paper, from what they type and what's printed.
type Paper { sentence: Text, lines: List<List<Text>> = [], draft: List<Text> = [] }

// What's left of the sentence after these words, or none if it's short of a letter.
fn Paper.left_after(self, words: [Text]) -> List<u8>? {
  crossed_off(sorted_letters(@sentence), words.join(""))
}

fn Paper.lay(edit self, words: Str) {
  @draft.extend(words_of(words))
  left = @left_after(@draft) else panic("\"{words}\" isn't in the heap")
  if left.is_empty() { @lines.push(replace(edit @draft, [])) }
}

fn Paper.take_back(edit self) -> Text? {
  if @draft.is_empty() { @draft = try @lines.pop() }
  latest = @draft.pop()
  @lay("")  // A line that has lost only a mark still uses every letter.
  latest
}

// These are for "Rats eat nuts!".
const marked_moves: List<Move> = [
  :lay("sun"),
  :lay("Rat, eats"),
  :lay(",t"),
  :lay("tears stun at"),
  :lay("( at -"),
  :lay("101 sun"),
  :lay("tears - stun at ! ?"),
  :lay("star zebra"),
  :pass,
  :finish,
  :undo,
  :hint,
  :change_mood,
]

test "what's printed agrees with a game on paper" (length: u8) {
  var game = new_game("Rats eat nuts!"), paper = Paper { sentence: "Rats eat nuts!" }
  for _ in 0..min(length, 16) {
    move = sim.one_of(marked_moves)
    taken_back = if move is :undo { paper.take_back() } else { none }
    is_refused = (move is :undo and taken_back is none)
      or (move is :lay(words) and paper.left_after(paper.draft + words_of(words)) is none)
    reply = answer(edit game, move.typed()) catch _ {
      expect is_refused
      continue
    }

    expect not is_refused
    if move is :lay(words) { paper.lay(words) }
    if taken_back is some(word) { expect words_of(reply)[0] == "\"{word}\"" }
    for line in reply.lines() {
      if line.strip_prefix("I lay ") is some(quoted) {
        laid = quoted.trim_prefix("\"").trim_suffix("\".")
        expect words_of(laid).all(word => lexicon.words.any(known => known.text == word))
        expect move is :finish or words_of(laid).size == 1
        paper.lay(laid)
      }
    }

    if move is not :hint | :change_mood {
      board = reply.cut_text("  Line ").1?.lines() else panic("the board wasn't shown")
      left = paper.left_after(paper.draft) else panic("the line is in the heap")
      expect words_of(board[0]) == ["{paper.lines.size + 1}:"] + paper.draft + ["..."]
      expect board[1].replace(" ", "") == "Heap:{left.utf8_lossy()}({left.size})"
    }

    poem = answer(edit game, "/poem").lines()
    expect poem.last_items(max(poem.size - 3, 0)).map(line => words_of(line)) == paper.lines
  }
}

fn is_own_or_mark(word: Str) -> Bool {
  built_in.find(word) is not none or sorted_letters(word).is_empty()
}

// With no steps to search, all that the partner knows is what it has planned or seen laid.
test "the partner knows of every finish that the game has shown it" (length: u8) {
  var game = Game.new("Rats eat nuts!", Partner.new(lexicon.words, :dreamy, search_steps: 0))
  var is_promised = false
  for _ in 0..min(length, 16) {
    move = sim.one_of(marked_moves)
    before = game.poem
    reply = answer(edit game, move.typed()) catch _ { continue }
    if move is :hint and reply.contains("leaves a finish") { is_promised = true }
    if move is :hint | :change_mood { continue }

    was_promised = replace(edit is_promised, reply.ends_with("This line can be finished."))
    if was_promised and move is :finish { expect game.poem.lines.size > before.lines.size }
    if was_promised and move is :undo and before.draft.words().last() is some(word) {
      expect is_promised or not is_own_or_mark(word)
    }

    if game.poem.draft.is_empty() {
      expect is_promised or not game.poem.lines.any(line => line.words().all(is_own_or_mark))
    }
  }
}

// Teaching and banning

fn expect_true_hint(hint: Str, poem: Poem, allowed: [Text]) {
  heap = sorted_letters(poem.heap().piles())
  if hint == "None of my words fits this heap." {
    expect allowed.all(word => crossed_off(heap, word) is none)
    return
  }

  if hint == "Any word of mine that fits this heap would repeat a line." {
    fitting = allowed.filter(word => crossed_off(heap, word) is not none)
    expect not fitting.is_empty() and fitting.all(word => has_line(poem, "{poem.draft} {word}"))
    return
  }

  word = hint.trim().cut(' ').0
  expect not has_line(poem, "{poem.draft} {word}")
  rest = crossed_off(heap, word) else panic("\"{word}\" isn't in the heap")
  expect allowed.has(word.lower_ascii())
  expect can_be_finished(rest, allowed) != hint.ends_with("leaves no finish in my words")
}

// The partner starts with the first five.
const pool: List<Text> = ["at", "sat", "tea", "eat", "set", "a", "Te's", "a-t", "AT", "Stae", "t"]

test "whatever is taught and banned, all that it says is true of the words it may lay" (
  length: u8,
) {
  var allowed = Set.of(pool[..5]), latest = Map<Text, Bool>()
  words = lexicon.words.filter(word => allowed.has(word.text))
  var game = Game.new("a state", Partner.new(words, :plain))
  for _ in 0..min(length, 24) {
    named = sim.one_of(pool)
    move = sim.one_of<Move>([:learn(named), :ban(named), :lay(named), :pass, :finish, :undo, :hint])
    if move is :learn(_) | :ban(_) {
      name = named.lower_ascii()
      latest[name] = move is :learn(_)
      if move is :learn(_) { allowed.add(name) } else { allowed.swap_remove(name) }
    }

    before = game.poem
    reply = answer(edit game, move.typed()) catch _ { continue }
    heap = sorted_letters(game.poem.heap().piles())
    if move is :hint {
      for hint in reply.lines() { expect_true_hint(hint, game.poem, allowed.keys()) }
      continue
    }

    verdict: Verdict = if can_be_finished(heap, allowed.keys()) { :finishable } else { :dead_end }
    expect reply.ends_with(verdict.text)
    if move is :finish {
      expect (game.poem != before)
        == can_be_finished(sorted_letters(before.heap().piles()), allowed.keys())
    }

    for line in reply.lines() {
      laid = line.strip_prefix("I lay \"")?.trim_suffix("\".") else ""
      expect words_of(laid).all(word => allowed.has(word.lower_ascii()))
    }
  }

  lines = [true, false].map(is_learned => {
    names = latest.keys().filter(name => latest.get(name) == is_learned).sorted()
    if names.is_empty() { "none" } else { names.join(" ") }
  })

  expect answer(edit game, "/words") == "Learned: {lines[0]}\nBanned: {lines[1]}"
}

// Repeats

// These are for "at tea", which has so few lines that they soon run out.
const repeating_moves: List<Move> = [
  :finish,
  :finish,
  :pass,
  :pass,
  :undo,
  :hint,
  :lay("at"),
  :lay("Tea!"),
  :lay("at -"),
  :lay("eat,At"),
  :learn("Ta"),
  :ban("tea"),
]

// The line that the partner has to go on from.
fn Move.given_line(self, before: Poem) -> Text {
  if self is :lay(words) { punctuation.joined(before.draft, words) } else { before.draft }
}

test "it repeats a line only when it's asked and a slow model has no new one" (length: u8) {
  var words = Set<Text>.of(["at", "tea", "eat"])
  var game = Game.new("at tea", Partner.new(words_named(["at", "tea", "eat"]), :plain))
  for _ in 0..min(length, 40) {
    move = sim.one_of(repeating_moves)
    if move is :learn(_) { words.add("ta") }
    if move is :ban(_) { words.swap_remove("tea") }
    before = game.poem
    reply = answer(edit game, move.typed()) catch _ { continue }
    if move is :hint {
      for hint in reply.lines() { expect_true_hint(hint, before, words.keys()) }
    }

    if move is :hint | :undo | :learn(_) | :ban(_) { continue }
    given = move.given_line(before)
    line = game.poem.lines.get(before.lines.size) else game.poem.draft
    if can_be_new(before, given, words.keys()) {
      expect can_be_new(before, line, words.keys())
      expect line != given or sorted_letters(given) == sorted_letters(before.original)
    } else if move is :finish | :pass {
      expect (line != given) == can_be_finished(sorted_letters(before.heap().piles()), words.keys())
    } else {
      expect line == given
    }
  }
}

// Words that are taken back, and the order of the hints

const anagrams: List<Str> = ["tinsel", "inlets", "silent", "listen"]

fn anagram_game() -> Game {
  Game.new("listen", Partner.new(words_named(anagrams), :dreamy))
}

// Each line is one word, so any word that's taken back reopens a line.
test "each line keeps what's taken back from it, and no other line minds" (length: u8) {
  var game = anagram_game(), taken_back = Map<Int, List<Text>>()
  for _ in 0..min(length, 30) {
    lines = game.poem.lines
    match sim.one_of<Move>([:lay(sim.one_of(anagrams)), :finish, :undo]) {
      :lay(word) => _ = answer(edit game, word)
      :undo => {
        word = lines.last() else continue
        taken_back.get_or_insert(lines.size - 1, []).push(word)
        _ = answer(edit game, "/undo")
      }
      else => {
        unwanted = taken_back.get(lines.size) else []
        fresh = anagrams.filter(word => not lines.has(word) and not unwanted.has(word))

        // In this game, no word has been taken back from any other line.
        var twin = anagram_game()
        for typed in lines + unwanted.flat_map(word => [word, "/undo"]) {
          _ = answer(edit twin, typed)
        }

        _ = answer(edit game, "/finish")
        _ = answer(edit twin, "/finish")
        if not fresh.is_empty() {
          expect fresh.has(game.poem.lines[lines.size]) and game.poem == twin.poem
        }
      }
    }
  }
}

// Heaps that the slow model can finish in every way, each with two words to teach with no kind.
table Puzzle | sentence: Str | kindless: Str {
  attic      | "attic"       | "tic ta"
  beloved    | "beloved"     | "dev lobe"
  morose     | "morose"      | "mo rose"
  mouse      | "mouse"       | "emu sou"
  freedom    | "freedom"     | "fed orem"
}

fn Puzzle.game(self) -> Game {
  words = lexicon.words.filter(word => word.is_usable(Letters.of(@sentence)))
  Game.new(@sentence, Partner.new(words, :dreamy))
}

// One move that the game will accept, or as many of /undo as clear the line.
fn Puzzle.next_moves(self, game: Game) -> List<Move> {
  words = fitting_words(game)
  line = if game.poem.draft.is_empty() { game.poem.lines.last() else "" } else { game.poem.draft }
  sim.one_of<List<Move>>([
    if words.is_empty() { [] } else { [:lay(sim.one_of(words))] },
    [:pass],
    [:finish],
    if line.is_empty() { [] } else { [:undo] },
    line.words().map(_ => Move.undo),
    [:hint],
    [:learn(@kindless)],
    [:change_mood],
  ])
}

test "it keeps clear of what was taken back whenever a slow model has a new line that does" (
  puzzle: Puzzle,
  length: u8,
) {
  var game = puzzle.game(), taken_back = Map<Int, List<Text>>()
  for _ in 0..min(length, 30) {
    for move in puzzle.next_moves(game) {
      before = game.poem
      words = fitting_words(game)
      reply = answer(edit game, move.typed())
      if move is :undo {
        word = plainly(reply.split('"').list()[1])
        taken_back.get_or_insert(game.poem.lines.size, []).push(word)
      }

      if move is not :lay(_) | :pass | :finish | :hint { continue }
      unwanted = taken_back.get(before.lines.size) else []
      fresh = words.filter(word => not unwanted.has(word))
      given = move.given_line(before)
      line = if move is :hint {
        "{given} {reply.trim().cut(' ').0}"
      } else {
        game.poem.lines.get(before.lines.size) else game.poem.draft
      }

      if can_be_new(before, given, fresh) {
        expect words_of(plainly(line[given.size..])).all(word => fresh.has(word))
        expect can_be_new(before, line, fresh)
        expect line != given or sorted_letters(given) == sorted_letters(before.original)
      } else if move is not :hint and can_be_new(before, given, words) {
        expect can_be_new(before, line, words)
        expect line != given or sorted_letters(given) == sorted_letters(before.original)
      } else if move is :pass | :finish {
        expect (line != given) == can_be_finished(sorted_letters(before.heap().piles()), words)
      }
    }
  }
}

// Words that lead to a new line, then those that lead only to repeats, and then dead ends.
fn expect_hints_in_order(edit game: Game) {
  words = fitting_words(game)
  order = hinted(edit game).filter(word => words.has(word.lower_ascii())).map(word => {
    line = "{game.poem.draft} {word}"
    rest = heap_after(game.poem, line)
    (not can_be_new(game.poem, line, words), not can_be_finished(rest, words))
  })

  expect order.is_sorted()
}

test "as a poem's lines run out, the hints stay in a slow model's order" {
  var game = each(Puzzle.all).game()
  for _ in 0..20 {
    expect_hints_in_order(edit game)
    _ = answer(edit game, "/finish")
  }
}

test "whatever is laid and taken back, the hints are in a slow model's order" (
  puzzle: Puzzle,
  length: u8,
) {
  var game = puzzle.game()
  for _ in 0..min(length, 30) {
    for move in puzzle.next_moves(game) { _ = answer(edit game, move.typed()) }
    expect_hints_in_order(edit game)
  }
}
