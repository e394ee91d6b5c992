// mosaic [--mood MOOD] [--words FILE] [--book FILE] [SENTENCE...]
//
// Reads the player's lines and prints the game's replies.
import cli
import io
import system
import ./book
import ./command { Command, Mistake, decode }
import ./game { Game }
import ./lexicon { Mood }
import ./partner { Partner }
import ./word_list { WordList }

// Smash a name or a sentence into letters, and rebuild it with a partner.
data Options {
  sentence: List<Text>,  // what to smash; without it, you're asked
  mood: Mood = :dreamy,  // the words that your partner favors
  words: cli.File?,      // a list of more words for your partner, one on each line
  book: cli.File?,       // where to keep what you /learn and /ban between games
}

Options is cli.Cli {
  sentence as "SENTENCE", mood as "-m --mood", words as "--words FILE", book as "--book FILE"
}

// Asks until it has a sentence. Returns none if the player leaves first.
fn ask_for_sentence(edit input: io.Reader) -> Text? {
  loop {
    Console.print("Type a name or a sentence to smash, or /quit.")
    line = try input.read_line()
    {
      typed = decode(line)
      if not typed.trim().starts_with("/") { return command.parse_sentence(typed) }
      if command.parse_command(typed) is :quit { return none }
    } catch e {
      Console.print(e.message)
    }
  }
}

// The end of the input counts as /quit.
fn read_command(edit input: io.Reader) -> Command {
  line = input.read_line() else return :quit
  command.parse(decode(line))
}

fn print_replies(edit game: Game) {
  for line in game.take_replies() { Console.print(line) }
}

fn read_word_list(path: Path) -> WordList {
  var list = WordList.new()
  io.reader(path).each_line(line => list.add_line(line)) catch e {
    fail Mistake { message: "can't read the word list {e}" }
  }

  list
}

fn prepare_partner(options: Options) -> Partner {
  var partner = Partner.new(lexicon.words, options.mood)
  lessons = if options.book is some(file) { book.read(file.path()) } else { [] }
  if options.words is some(file) {
    list = read_word_list(file.path())
    partner.add_list(list.words)
    Console.print(list.summary())
  }

  for taught in lessons { partner.teach(taught) }
  partner
}

// A lesson goes in the book first, so that one that can't be kept is refused.
fn take_turn(edit game: Game, move: Command, book_path: Path?) {
  claim before Game.play(_, played) {
    if played is :teach(taught) and book_path is some(path) { book.add(path, taught) returned _ }
  }

  if move is :teach(taught) and book_path is some(path) { book.add(path, taught) }
  game.play(move)
  print_replies(edit game)
}

fn run(options: Options) {
  partner = prepare_partner(options)
  var input = io.stdin()
  sentence = if options.sentence.is_empty() {
    ask_for_sentence(edit input) else return
  } else {
    command.parse_sentence(decode(system.raw_name_bytes(options.sentence.join(" "))))
  }

  var game = Game.new(sentence, partner)
  print_replies(edit game)
  loop {
    {
      move = read_command(edit input)
      take_turn(edit game, move, options.book?.path())
      if move is :quit { return }
    } catch Mistake(mistake) {
      Console.print(mistake.message)
    }
  }
}

fn main() -> u8 {
  options = cli.read<Options>("mosaic") catch e { return cli.report(e) }
  run(options) catch e {
    return match e {
      Mistake(mistake) => io.report(2, "mosaic: {system.unquoted_line(mistake.message)}")
      io.Error(reason) => io.report(1, "mosaic: {reason}")
    }
  }

  0
}
