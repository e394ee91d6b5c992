// Spells out a whole game for the tests of main, a line for each move. It fills in the greeting,
// the boards and the poem, in words of its own, and `check` compares all that the program prints.
import shlex
import server/scenarios { CommandResult, run_command }
import ./models { Verdict, crossed_off, sorted_letters }

pub type Transcript {
  arguments: Text,
  input: Text = "",
  output: Text = "",
  title: Text = "",
  poem: List<Text> = [],
  draft: Text = "",

  // What each board from now on warns of.
  pub warnings: List<Text> = [],
}

// A game whose sentence is on the command line, as far as its first board.
pub fn Transcript.new(
  sentence: Str,
  verdict: Verdict = :finishable,
  warnings: [Text] = [],
  options: Str = "",
) -> Transcript {
  var game = Transcript { arguments: "{options} {shlex.join([sentence])}", warnings }
  game.opens(sentence, verdict)
  game
}

// A game that has printed nothing yet.
pub fn Transcript.blank(arguments: Str) -> Transcript { Transcript { arguments } }

pub fn Transcript.types(edit self, typed: Str) { @input.add("{typed}\n") }

pub fn Transcript.prints(edit self, lines: Str) { @output.add("{lines}\n") }

// The greeting and the first board.
pub fn Transcript.opens(
  edit self,
  title: Str,
  verdict: Verdict = :finishable,
  mood: Str = "dreamy mood: moons and mirrors",
) {
  @title = title
  size = sorted_letters(title).size
  @prints("Crash! \"{title}\" lies in {size} {if size == 1 { "piece" } else { "pieces" }}.")
  @prints("I'm in a {mood}.")
  @prints("Lay a word from the heap, and I'll lay the next. /help lists the commands.")
  @shows_board("", verdict)
}

// What's typed gets this reply, and no board.
pub fn Transcript.answers(edit self, typed: Str, reply: Str) {
  @types(typed)
  @prints(reply)
}

// What's typed gets this reply, and then a board with `draft` as the line in progress.
pub fn Transcript.plays(
  edit self,
  typed: Str,
  reply: Str,
  draft: Str = "",
  verdict: Verdict = :finishable,
) {
  @answers(typed, reply)
  @shows_board(draft, verdict)
}

// What's typed gets this reply, and `line` joins the poem.
pub fn Transcript.finishes(
  edit self,
  typed: Str,
  reply: Str,
  line: Str,
  verdict: Verdict = :finishable,
) {
  @answers(typed, reply)
  @adds_line(line, verdict)
}

// The player types a whole line, which joins the poem as it is, or as `respelled`.
pub fn Transcript.lays_line(
  edit self,
  typed: Str,
  respelled: Str? = none,
  verdict: Verdict = :finishable,
) {
  @types(typed)
  @adds_line(respelled else typed, verdict)
}

// /undo takes back this word and leaves `draft`. Between lines, it reopens the last one.
pub fn Transcript.takes_back(edit self, word: Str, draft: Str = "") {
  if @draft.is_empty() { _ = @poem.pop() }
  @plays("/undo", "\"{word}\" goes back on the heap.", draft)
}

pub fn Transcript.shows_poem(edit self) {
  if @poem.is_empty() {
    @prints("The poem has no lines yet.")
    return
  }

  lines = [@title, "~".repeat(@title.size)] + @poem
  @prints(lines.map(line => "\n    {line}").join(""))
}

// Ends the input, and expects the program to print just what was spelled out, and then the poem.
pub fn Transcript.check(take self) {
  @shows_poem()
  expect run_command(@arguments, input: @input) == CommandResult { stdout: @output }
}

fn Transcript.adds_line(edit self, line: Str, verdict: Verdict) {
  @poem.push(line)
  @prints("Every letter is used! The line joins the poem.")
  @shows_poem()
  @shows_board("", verdict)
}

fn Transcript.shows_board(edit self, draft: Str, verdict: Verdict) {
  @draft = draft
  heap = crossed_off(sorted_letters(@title), draft) else panic("\"{draft}\" isn't in the heap")
  piles = heap.chunks_by(letter => letter).map(pile => pile.utf8_lossy()).join(" ")
  @prints("\n  Line {@poem.size + 1}: {"{draft} ...".trim_start()}")
  @prints("  Heap:   {piles}  ({heap.size})")
  for warning in copy @warnings { @prints("Careful: {warning}") }
  @prints(verdict.text)
}
