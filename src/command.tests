import ./lexicon

// What a terminal that doesn't edit lines itself hands over for each key, and the key's letter.
table Keystroke | sent: Str     | letter: Str {
  small_o       | "o"           | "o"
  capital_d     | "D"           | "d"
  space         | " "           | ""
  tab           | "\t"          | ""
  bracket       | "["           | ""
  up            | "\u{1b}[A"    | ""
  home          | "\u{1b}OH"    | ""
  alt_left      | "\u{1b}b"     | ""
  ctrl_left     | "\u{1b}[1;5D" | ""
  left          | "\u{9b}D"     | ""
  backspace     | "\u{8}"       | ""
  delete        | "\u{7f}"      | ""
}

// The letters that the player meant to type.
fn meant(keys: [Keystroke]) -> Letters {
  var letters = List<Text>()
  for key in keys {
    if key is :backspace | :delete { _ = letters.pop() } else { letters.push(key.letter) }
  }

  Letters.of(letters.join(""))
}

test "a sentence has the letters that the player meant, or is refused" (keys: List<Keystroke>) {
  sentence = parse_sentence(keys.map(key => key.sent).join("")) catch _ {
    expect meant(keys).is_empty()
      or keys.any(key => key is not :small_o | :capital_d | :space | :tab | :bracket)
    return
  }

  expect Letters.of(sentence) == meant(keys)
}

test "a move has the letters that the player meant, or is refused" (keys: List<Keystroke>) {
  move = parse(keys.map(key => key.sent).join("")) catch _ { return }
  expect if move is :lay(words) { Letters.of(words) == meant(keys) } else { meant(keys).is_empty() }
}

test "words in curly quotes can be followed by a comma or a full stop" {
  expect parse("“dirty”, room") == :lay("\"dirty\", room")
  expect parse("“Dirty room”.") == :lay("\"Dirty room\".")
}

test "a long dash is laid as two hyphens, and parts no words" {
  expect parse("dirty—room") == :lay("dirty--room")
  expect parse("dirty — room") == :lay("dirty -- room")
}

test "a sign with no plain spelling parts two words, but not a word from its punctuation" {
  expect parse(each("dirty★room", "dirty ★ room")) == :lay("dirty room")
  expect parse("‹dirty›, room™.") == :lay("dirty, room.")
}

fn signs(picks: [u8]) -> Text {
  chars = "“”«»—…¿™★’(),.!-7".char_list()
  picks.map(pick => "{chars[Int(pick) % chars.size]}").join("")
}

test "words are laid one for one, whatever signs stand at their ends" (
  ends: List<(List<u8>, List<u8>)>,
) {
  if ends.is_empty() { return }
  typed = ends.map(((before, after)) => signs(before) + "owl" + signs(after)).join(" ")
  expect parse(typed) is :lay(words)
    and words.words().count() == ends.size
    and words.words().all(word => lexicon.bare(word) == "owl")
}

// Part of a line as it's pasted, and as it would be typed.
table Piece    | pasted: Str | typed: Str {
  word         | "owl"       | "owl"
  space        | " "         | " "
  comma        | ","         | ","
  slash        | "/"         | "/"
  other_sign   | "™"         | "™"
  left_quote   | "“"         | "\""
  right_quote  | "”"         | "\""
  low_quote    | "„"         | "\""
  left_angle   | "«"         | "\""
  right_angle  | "»"         | "\""
  hyphen       | "\u{2010}"  | "-"
  tight_hyphen | "\u{2011}"  | "-"
  en_dash      | "–"         | "-"
  em_dash      | "—"         | "--"
  ellipsis     | "…"         | "..."
}

// What's made of a line as a move, and as a sentence, or why it's refused.
fn readings_of(line: Str) -> (Text, Text) {
  ("{parse(line)}" catch e { e.message }, parse_sentence(line) catch e { e.message })
}

test "a pasted line is read just as its plain spelling is" (pieces: List<Piece>) {
  expect readings_of(pieces.map(piece => piece.pasted).join(""))
    == readings_of(pieces.map(piece => piece.typed).join(""))
}
