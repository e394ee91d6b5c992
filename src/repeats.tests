import ./lexicon { Word }
import ./phrase

const own = Vocabulary.new(["a", "I", "a-i"].map(text => Word.new(text)))

table Piece | typed: Str {
  a         | "a"
  i         | "i"
  capital   | "A,"
  hyphen    | "a-i"
  run_on    | "i;a"
  stop      | "!"
  mark      | "-"
  quoted    | "'a'"
  unknown   | "ia"
}

type Pieces = List<Piece> where it.size <= 20

test "the tree has just the endings that the poem would call repeats" (pieces: Pieces) {
  var poem = Poem.new("aia")
  for piece in pieces {
    _ = poem.lay(piece.typed) catch _ { continue }
    repeats = Repeats.of(poem, own)

    // Every run of up to three words.
    for code in 1..64 {
      picks =
        [code % 4, code / 4 % 4, code / 16].filter(at => at > 0).map(at => Pick { at: at - 1 })
      expect repeats.has(picks) == poem.is_repeated_by(phrase.text(picks, own.words))
    }
  }
}
