// Carries out the player's commands, and words the replies. It uses no ports.
import ./balance
import ./command { Command, Mistake }
import ./poem { Poem }

pub type Game { pub readonly poem: Poem, replies: List<Text> = [] }

pub fn Game.new(sentence: Str) -> Game {
  var game = Game { poem: Poem.new(sentence) }
  game.say("Crash! \"{sentence}\" lies in {game.poem.heap().size().with_noun("piece", "pieces")}.")
  game.say("Type a word to lay it, or /help.")
  game.show_board()
  game
}

// Returns the lines to print, and forgets them.
pub fn Game.take_replies(edit self) -> List<Text> { replace(edit @replies, []) }

pub fn Game.play(edit self, move: Command) {
  match move {
    :lay(words) => @player_turn(words)
    :undo => @undo()
    :show_poem | :quit => @show_poem()
    :help => @replies.extend(command.help_lines)
  }
}

fn Game.player_turn(edit self, words: Str) {
  is_finished = @poem.lay(words) catch e {
    fail Mistake { message: "The heap is short of {e.missing.piles()} for that." }
  }

  if is_finished { @celebrate() }
  @show_board()
}

fn Game.undo(edit self) {
  word = @poem.take_back() else fail Mistake { message: "There's nothing to take back." }
  @say("\"{word}\" goes back on the heap.")
  @show_board()
}

fn Game.celebrate(edit self) {
  @say("Every letter is used! The line joins the poem.")
  @show_poem()
}

fn Game.show_board(edit self) {
  heap = @poem.heap()
  @say("")
  @say(
    "  Line {@poem.lines.size + 1}: {@poem.draft}{if @poem.draft.is_empty() { "" } else { " " }}..."
  )
  @say("  Heap:   {heap.piles()}  ({heap.size()})")
  for warning in balance.warnings(heap) { @say("Careful: {warning.advice()}") }
}

fn Game.show_poem(edit self) {
  if @poem.lines.is_empty() {
    @say("The poem has no lines yet.")
    return
  }

  @say("")
  @say("    {@poem.original}")
  @say("    {"~".repeat(@poem.original.size)}")
  for line in @poem.lines { @replies.push("    {line}") }
}

fn Game.say(edit self, take line: Text) { @replies.push(line) }
