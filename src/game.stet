// Carries out the player's commands, and words the replies. It uses no ports.
import ./balance
import ./command { Command, Mistake }
import ./lesson { Lesson, Standing }
import ./letters { Letters }
import ./lexicon { Mood, Word }
import ./partner { Partner, Suggestion }
import ./phrase { Pick }
import ./poem { Poem, is_cut }
import ./punctuation
import ./search { Outlook, is_hopeless }

const hint_count = 6

pub type Game { pub readonly poem: Poem, partner: Partner, replies: List<Text> = [] }
  // The sentence never changes.
  claim every method { @poem.original == old @poem.original }
  // `play` claims this of every move but a lesson.
  claim every method except [play, teach] { @keeps_words_and_finishes(old @partner) }
  // And this of every move but /undo.
  claim every method except [play, undo] { @partner.keeps_taken_back(old @partner) }

// The partner has the same words, and a finish that was promised isn't forgotten.
spec fn Game.keeps_words_and_finishes(self, before: Partner) -> Bool {
  identical(@partner.vocabulary, before.vocabulary) and every heap: Letters {
    if before.knows_finish(heap) { @partner.knows_finish(heap) }
  }
}

// There are letters left to lay, and the partner holds a finish for them.
spec fn Game.is_promised(self) -> Bool {
  @partner.knows_finish(@poem.heap()) and not @poem.heap().is_empty()
}

// The same, but the finish may be one word away, as a hint's is, or still to be searched for.
spec fn Game.is_in_reach(self) -> Bool {
  @partner.can_find_finish(@poem.heap()) and not @poem.heap().is_empty()
}

// The last thing that it said is the truth about the heap. The words are written out again here,
// so that a slip in `verdict` can't go unnoticed.
spec fn Game.ends_with_true_verdict(self) -> Bool {
  said = @replies.last() else return false
  if @partner.knows_finish(@poem.heap()) { return said == "This line can be finished." }
  if said == "None of my words will finish this line. Use one of your own, or /undo." {
    return is_hopeless(@poem.heap(), @partner.vocabulary.words)
  }

  said == "My search was cut short, so I don't know if there's a finish."
}

spec fn Game.ends_by_giving_up(self) -> Bool {
  @replies.last() == "None of my words will finish this line. Use one of your own, or /undo."
}

spec fn promises_finish(hint: Str) -> Bool {
  hint.ends_with("uses the last letter") or hint.ends_with("leaves a finish")
}

// Since then, a line has joined the poem that was in it already.
spec fn Game.has_repeated(self, before: Poem) -> Bool {
  @poem.lines.size > before.lines.size and before.has_line(@poem.lines[before.lines.size])
}

// It has a finish to promise, and its search finds none that's new.
spec fn Game.owes_repeat(self) -> Bool {
  @partner.can_find_finish(@poem.heap()) and @partner.sees_no_new_line(@poem)
}

// The line once the partner has laid these words.
spec fn followed_by(draft: Str, picks: [Pick], words: [Word]) -> Text {
  punctuation.joined(draft, phrase.text(picks, words), picks.size > 0 and picks[0].needs_comma)
}

pub fn Game.new(sentence: Str, take partner: Partner) -> Game {
  claim result.poem == Poem.new(sentence)
  claim result.ends_with_true_verdict()

  var game = Game { poem: Poem.new(sentence), partner }
  game.say("Crash! \"{sentence}\" lies in {game.poem.heap().size().with_noun("piece", "pieces")}.")
  game.say_mood()
  game.say("Lay a word from the heap, and I'll lay the next. /help lists the commands.")
  game.show_board()
  game
}

// Returns the lines to print, and forgets them.
pub fn Game.take_replies(edit self) -> List<Text> { replace(edit @replies, []) }

pub fn Game.play(edit self, move: Command) {
  spec lines = old @poem.lines

  // A move that's refused changes nothing, and only words that don't fit or a needless /undo are.
  claim if fails { identical(self, old self) }
  claim fails == match move {
    :lay(words) => not (old @poem).heap().covers(Letters.of(words))
    :undo => lines.is_empty() and (old @poem.draft).is_empty()
    else => false
  }

  // No finished line is lost or changed, except the last one, by /undo between lines.
  claim if move is :undo and (old @poem.draft).is_empty() and succeeds {
    @poem.ends_at(lines.size - 1, lines)
  } else {
    lines.is_prefix_of(@poem.lines)
  }

  // The player's words and marks go on the end of the line as they are, after a space.
  claim if move is :lay(words) and succeeds and not words.is_empty() {
    typed = if (old @poem.draft).is_empty() { words } else { old @poem.draft + " " + words }
    typed.bytes.is_prefix_of(@poem.line(lines.size).bytes)
  }

  // /undo takes one word or mark off the line, and no more. Each line keeps the words that were
  // taken back from it, for the whole game.
  claim if move is :undo and succeeds {
    at = if (old @poem.draft).is_empty() { lines.size - 1 } else { lines.size }
    any word: Text {
      is_cut((old @poem).line(at), @poem.line(at), word)
        and @partner.adds_taken_back(@poem.lines.size, word, old @partner)
    }
  } else {
    @partner.keeps_taken_back(old @partner)
  }

  claim if move is :hint | :mood(_) | :teach(_) | :show_words | :show_poem | :help | :quit {
    @poem == old @poem
  }

  claim if move is not :teach(_) { @keeps_words_and_finishes(old @partner) }

  // A lesson is followed, and any finish with no banned word still stands.
  claim if move is :teach(taught) {
    @partner.vocabulary.has_followed(taught, old @partner.vocabulary)
      and @partner.keeps_allowed_finishes(old @partner)
  }

  claim if succeeds and move is :lay(_) | :pass | :finish | :undo | :teach(_) {
    @ends_with_true_verdict()
  }

  // The partner keeps its promise, whether it made it of this heap or of what a word leaves.
  claim if (old self).is_in_reach() and move is :finish { @poem.lines.size == lines.size + 1 }
  claim if (old self).is_in_reach() and move is :pass {
    @poem.lines.size == lines.size + 1 or @is_promised()
  }

  // It doesn't keep that promise by sitting still.
  claim if (old self).is_in_reach() and move is :pass {
    @poem.lines.size == lines.size + 1 or any pick: Pick {
      pick.at < @partner.vocabulary.words.size
        and @poem.draft == followed_by(old @poem.draft, [pick], @partner.vocabulary.words)
    }
  }

  // Nor does its answer to the player's words spoil the line.
  claim if move is :lay(words)
      and succeeds
      and (old @partner).can_find_finish((old @poem).heap().without(Letters.of(words))) {
    @poem.lines.size == lines.size + 1 or @is_promised()
  }

  // With a finish in reach, that answer is a pass only if its search finds no new line.
  claim if move is :lay(words)
      and succeeds
      and (old @partner).can_find_finish((old @poem).heap().without(Letters.of(words)))
      and @poem.lines.size == lines.size
      and @poem.draft == punctuation.joined(old @poem.draft, words) {
    not lines.is_empty() and @partner.sees_no_new_line(@poem)
  }

  // It never lays a word and then calls what that word leaves hopeless.
  claim if succeeds and @poem.lines.size == lines.size and @ends_by_giving_up() {
    (if move is :pass | :finish { @poem == old @poem })
      and if move is :lay(words) { @poem.draft == punctuation.joined(old @poem.draft, words) }
  }

  // A line is repeated only by the player's own words, or to keep a promise when the player asks.
  claim if @has_repeated(old @poem) {
    match move {
      :lay(words) => @poem.lines[lines.size] == punctuation.joined(old @poem.draft, words)
      :pass | :finish => (old self).owes_repeat()
      else => false
    }
  }

  match move {
    :lay(words) => @player_turn(words)
    :pass => @pass()
    :hint => @hint()
    :finish => @finish()
    :undo => @undo()
    :mood(none) => @list_moods()
    :mood(some(mood)) => @set_mood(mood)
    :teach(taught) => @teach(taught)
    :show_words => @show_words()
    :show_poem | :quit => @show_poem()
    :help => @replies.extend(command.help_lines)
  }
}

fn Game.player_turn(edit self, words: Str) {
  is_finished = @poem.lay(words) catch e {
    fail Mistake { message: "The heap is short of {e.missing.piles()} for that." }
  }

  for word in words.words() {
    if not punctuation.is_mark(word) and not @partner.knows_word(word) {
      @say("\"{word}\" is new to me, but I'll take your word for it.")
    }
  }

  if is_finished { @celebrate() } else { @partner_turn(is_asked: false) }
  @show_board()
}

fn Game.pass(edit self) {
  @partner_turn(is_asked: true)
  @show_board()
}

fn Game.partner_turn(edit self, is_asked: Bool) {
  claim (old @poem.lines).is_prefix_of(@poem.lines)
  claim (old @poem.draft).bytes.is_prefix_of(@poem.line((old @poem.lines).size).bytes)
  claim if @poem.lines.size == (old @poem.lines).size {
    @poem == old @poem or @partner.has_hope(@poem.heap())
  }

  // The partner never spoils a line, even one that the player has only just left it.
  claim if (old self).is_in_reach() {
    @poem.lines.size == (old @poem.lines).size + 1 or @is_promised()
  }

  claim if (old self).is_in_reach()
      and @poem.lines.size == (old @poem.lines).size
      and @poem.draft == old @poem.draft {
    not @poem.lines.is_empty() and @partner.sees_no_new_line(@poem)
  }

  claim if @has_repeated(old @poem) { is_asked and (old self).owes_repeat() }

  if @partner.choose(@poem, is_asked) is some(choice) {
    spec rest = @poem.heap().without(@partner.vocabulary.words[choice.pick.at].letters)
    @partner_lays([choice.pick])

    // The heap that's left is the one whose outlook came with the choice.
    prove if @poem.lines == old @poem.lines {
      every letter in 0..26 { @poem.heap().counts[letter] == rest.counts[letter] }
    }
  } else {
    @say("I pass. I see no word that would help.")
  }
}

fn Game.partner_lays(edit self, picks: [Pick]) {
  require not picks.is_empty()

  // All that the partner lays comes through here.
  proved require phrase.is_allowed(picks, @partner.vocabulary.words)
  proved require every pick in picks { @partner.respects_taken_back(pick, @poem) }
  spec line = followed_by(old @poem.draft, picks, old @partner.vocabulary.words)
  claim if phrase.is_finish(picks, @partner.vocabulary.words, (old @poem).heap()) {
    @poem.lines == old @poem.lines + [line]
  } else {
    @poem.lines == old @poem.lines
      and @poem.draft == line
      and not @poem.heap().is_empty()
      and every letter in 0..26 {
        @poem.heap().counts[letter] + phrase.tally(picks, @partner.vocabulary.words, letter)
          == (old @poem).heap().counts[letter]
      }
  }

  words = phrase.text(picks, @partner.vocabulary.words)
  is_finished = @poem.lay(words, picks[0].needs_comma) catch _ {
    panic("the partner's words come from the heap")
  }

  @say("I lay \"{words}\".")
  if is_finished { @celebrate() }
}

fn Game.hint(edit self) {
  // When it holds a finish, the first hint has one, unless that's one word that completes a repeat.
  claim if (old @partner).has_finish_to_hint(@poem) {
    @replies.get((old @replies).size) is some(first) and promises_finish(first)
  }

  // Before the poem has a line, there's no exception.
  claim if (old self).is_promised() and @poem.lines.is_empty() {
    @replies.get((old @replies).size) is some(first) and promises_finish(first)
  }

  suggestions = @partner.suggest(@poem, hint_count)
  if not @partner.has_word_for(@poem.heap()) {
    @say("None of my words fits this heap.")
  } else if suggestions.is_empty() {
    @say("Any word of mine that fits this heap would repeat a line.")
  }

  @replies.extend(suggestions.map(suggestion => @hint_line(suggestion)))
}

fn Game.hint_line(self, suggestion: Suggestion) -> Text {
  proved require @partner.can_offer(suggestion, @poem.heap())
  proved require not @partner.would_repeat([suggestion.pick], @poem)
  spec word = @partner.vocabulary.words[suggestion.pick.at]
  spec rest = @poem.heap().without(word.letters)

  // A hint promises only a finish that the partner holds, and gives up only on a hopeless heap.
  spec start = "  " + word.text.pad_end(14) + " "
  claim (result == start + "uses the last letter" and rest.is_empty())
    or (result == start + "leaves a finish" and @partner.knows_finish(rest))
    or (result == start + "leaves no finish in my words"
      and is_hopeless(rest, @partner.vocabulary.words))
    or result == start + "I don't know where it leads"

  claim if suggestion.outlook is :finishable(_) { promises_finish(result) }

  "  {@partner.word(suggestion.pick).text.pad_end(14)} {prospect(suggestion.outlook)}"
}

table prospect(outlook: Outlook) -> Str {
  :finishable([]) => "uses the last letter"
  :finishable(_)  => "leaves a finish"
  :dead_end       => "leaves no finish in my words"
  :unknown        => "I don't know where it leads"
}

fn Game.finish(edit self) {
  claim (old @poem.lines).is_prefix_of(@poem.lines)
  claim if (old self).is_in_reach() { @poem.lines.size == (old @poem.lines).size + 1 }
  claim if @has_repeated(old @poem) { (old self).owes_repeat() }

  // It lays a whole finish, made of its own words, or nothing.
  spec words = old @partner.vocabulary.words
  claim @poem == old @poem or any picks: List<Pick> {
    line = followed_by(old @poem.draft, picks, words)
    phrase.is_finish(picks, words, (old @poem).heap()) and @poem.lines == old @poem.lines + [line]
  }

  if @partner.choose(@poem, is_asked: true) is some(choice)
      and choice.outlook is :finishable(rest) {
    prove phrase.is_finish([choice.pick] + rest, @partner.vocabulary.words, @poem.heap())
    @partner_lays([choice.pick] + rest)
  } else {
    @say("I have no finish to lay.")
  }

  @show_board()
}

fn Game.undo(edit self) {
  word = @poem.take_back() else fail Mistake { message: "There's nothing to take back." }
  @partner.note_taken_back(word, @poem)
  @say("\"{word}\" goes back on the heap.")
  @show_board()
}

fn Game.teach(edit self, taught: Lesson) {
  @partner.teach(taught)

  // A finished line may only now be all in its own words, or be needed for a finish that's lost.
  for line in @poem.lines { @partner.note_line(line) }
  @say("{answer_to(taught.standing)}: {taught.names().join(" ")}.")
  @show_board()
}

table answer_to(standing: Standing) -> Str {
  :learned => "I know"
  :banned  => "I won't lay"
}

fn Game.show_words(edit self) {
  @say("Learned: {listed(@partner.vocabulary.named(:learned))}")
  @say("Banned: {listed(@partner.vocabulary.named(:banned))}")
}

fn listed(names: [Text]) -> Text {
  if names.is_empty() { "none" } else { names.join(" ") }
}

fn Game.list_moods(edit self) {
  for mood in Mood.all {
    mark = if mood == @partner.mood { "*" } else { " " }
    @say("{mark} {mood.name.pad_end(8)} {mood.description}")
  }
}

fn Game.set_mood(edit self, mood: Mood) {
  @partner.mood = mood
  @say_mood()
}

fn Game.say_mood(edit self) {
  @say("I'm in a {@partner.mood.name} mood: {@partner.mood.description}.")
}

fn Game.celebrate(edit self) {
  @say("Every letter is used! The line joins the poem.")
  @partner.note_line(@poem.lines[@poem.lines.size - 1])
  @show_poem()
}

fn Game.show_board(edit self) {
  claim @ends_with_true_verdict()
  claim if (old @partner).has_hope(@poem.heap()) { not @ends_by_giving_up() }
  claim @poem == old @poem

  heap = @poem.heap()
  @say("")
  @say("  Line {@poem.lines.size + 1}: {punctuation.joined(@poem.draft, "...")}")
  @say("  Heap:   {heap.piles()}  ({heap.size()})")
  for warning in balance.warnings(heap) { @say("Careful: {warning.advice()}") }
  @say(verdict(@partner.outlook(heap)))
}

table verdict(outlook: Outlook) -> Str {
  :finishable(_) => "This line can be finished."
  :dead_end      => "None of my words will finish this line. Use one of your own, or /undo."
  :unknown       => "My search was cut short, so I don't know if there's a finish."
}

fn Game.show_poem(edit self) {
  if @poem.lines.is_empty() {
    @say("The poem has no lines yet.")
    return
  }

  @say("")
  @say("    {@poem.original}")
  @say("    {"~".repeat(@poem.original.size)}")
  for line in @poem.lines { @replies.push("    {line}") }
}

fn Game.say(edit self, take line: Text) { @replies.push(line) }
