import ./lexicon { Word }
import ./phrase

const own = Vocabulary.new(["a", "I", "a-i"].map(text => Word.new(text)))

table Piece | typed: Str {
  a         | "a"
  i         | "i"
  capital   | "A,"
  hyphen    | "a-i"
  run_on    | "i;a"
  stop      | "!"
  mark      | "-"
  quoted    | "'a'"
  unknown   | "ia"
}

type Pieces = List<Piece> where it.size <= 20

test "the tree has just the endings that the poem would call repeats" (pieces: Pieces) {
  var poem = Poem.new("aia")
  for piece in pieces {
    _ = poem.lay(piece.typed) catch _ { continue }
    repeats = Repeats.of(poem, own)

    // Every run of up to three words.
    for code in 1..64 {
      picks =
        [code % 4, code / 4 % 4, code / 16].filter(at => at > 0).map(at => Pick { at: at - 1 })
      expect repeats.has(picks) == poem.is_repeated_by(phrase.text(picks, own.words))
    }
  }
}

test "every order of the words is found once, and then none" {
  (sentence, count) = each(("a", 1), ("a a a", 1), ("a I", 2), ("I a a I", 6), ("a-i I a a", 12))
  picks = sentence.words().map(word => Pick { at: own.position(word) else panic("it's known") })
  var poem = Poem.new(sentence)
  while Repeats.of(poem, own).new_order(picks) is some(order) {
    line = phrase.text(order, own.words)
    expect not poem.lines.has(line) and poem.lay(line)
  }

  expect poem.lines.size == count and poem.lines[0] == sentence
}

test "words keep their commas in their own order, and lose them in another" {
  picks = [Pick { at: 0 }, Pick { at: 1, needs_comma: true }]
  var poem = Poem.new("a I")
  expect Repeats.of(poem, own).new_order(picks) == picks
  expect poem.lay("a I")
  expect Repeats.of(poem, own).new_order(picks) == [Pick { at: 1 }, Pick { at: 0 }]
}
