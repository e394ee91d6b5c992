// mosaic [SENTENCE...]
import cli
import io
import ./letters { Letters }
import ./spelling

// Breaks a name or a sentence into a heap of letters.
data Options { sentence: List<Text> }

Options is cli.Cli { sentence as "SENTENCE" }

fn main() -> u8 {
  options = cli.read<Options>("mosaic") catch e { return cli.report(e) }
  sentence = spelling.plain(options.sentence.join(" ")) catch e {
    return io.report(2, "mosaic: I can't spell {e.letter} with a to z")
  }

  Console.print("Heap: {Letters.of(sentence).piles()}")
  0
}
