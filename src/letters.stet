// Letters without their order: the heap, or what a word takes from it.

// 0 is a, and 25 is z.
pub type Letter = Int where 0 <= it < 26

pub data Letters { counts: [Size; 26] = [0; 26] }

// How many times a text has the letter, in either case.
pub spec fn occurrences(text: [u8], letter: Int) -> Int {
  text.count(byte => Int(byte) == 97 + letter or Int(byte) == 65 + letter)
}

// The text has exactly these letters, each as many times.
pub spec fn is_spelled_by(letters: Letters, text: [u8]) -> Bool {
  every letter in 0..26 { letters.counts[letter] == occurrences(text, letter) }
}

// Counts a to z, in either case. Text that a person typed goes through `spelling.plain` first.
pub fn Letters.of(text: Str) -> Letters {
  claim is_spelled_by(result, text.bytes)

  var letters = Letters {}
  for byte in text.bytes {
    if byte.is_letter() { letters.counts[Int(byte.lower_ascii() - 'a')] += 1 }
  }

  letters
}

pub fn Letters.size(self) -> Int { @counts.sum() }

pub fn Letters.is_empty(self) -> Bool {
  claim result == every letter in 0..26 { @counts[letter] == 0 }

  @counts.all(count => count == 0)
}

pub fn Letters.covers(self, part: Letters) -> Bool {
  claim result == every letter in 0..26 { part.counts[letter] <= @counts[letter] }

  for letter in 0..26 {
    if part.counts[letter] > @counts[letter] { return false }
  }

  true
}

// Leaves out as many of the part's letters as there are to leave out.
pub fn Letters.without(self, part: Letters) -> Letters {
  claim every letter in 0..26 {
    result.counts[letter] == max(@counts[letter] - part.counts[letter], 0)
  }

  var rest = Letters {}
  for letter in 0..26 {
    rest.counts[letter] = max(@counts[letter] - part.counts[letter], 0)
  }

  rest
}

// A mark is digits or punctuation that stand between spaces, so it's a word with no letters.
pub fn is_mark(word: Str) -> Bool {
  claim result == every letter in 0..26 { occurrences(word.bytes, letter) == 0 }

  Letters.of(word).is_empty()
}

// The line has no letter after its last space.
pub spec fn ends_in_mark(line: [u8]) -> Bool {
  start = if line.find_last(' ') is some(space) { space + 1 } else { 0 }
  every letter in 0..26 { occurrences(line[start..], letter) == 0 }
}

// The line ends in a stop or a dash, and then perhaps some closing quotes and brackets.
pub spec fn ends_in_stop_or_dash(line: [u8]) -> Bool {
  any at in 0..line.size {
    line[at] is ',' | '.' | ';' | ':' | '!' | '?' | '-'
      and every later in at + 1..line.size { line[later] is '"' | '\'' | ')' | ']' }
  }
}

// Puts a space between two runs of words, unless one is empty. A comma that's needed goes before
// the space, unless a mark, a stop or a dash is there already.
pub fn joined(first: Str, second: Str, needs_comma: Bool = false) -> Text {
  claim if first.is_empty() or second.is_empty() {
    result == first + second
  } else if needs_comma
      and not ends_in_mark(first.bytes)
      and not ends_in_stop_or_dash(first.bytes) {
    result == first + ", " + second
  } else {
    result == first + " " + second
  }

  claim every letter in 0..26 {
    occurrences(result.bytes, letter)
      == occurrences(first.bytes, letter) + occurrences(second.bytes, letter)
  }

  if first.is_empty() or second.is_empty() { return first + second }
  if needs_comma and takes_comma(first) { "{first}, {second}" } else { "{first} {second}" }
}

fn takes_comma(line: Str) -> Bool {
  last = line.cut_last(' ').1 else line
  not is_mark(last) and not ends_clause(line) and not before_closers(line).ends_with("-")
}

const closers = ascii_set(`"')]`)

fn before_closers(text: Str) -> Str { text.trim_end_chars(closers) }

// Whether the text ends in a stop, perhaps with quotes or brackets closing behind it.
pub fn ends_clause(text: Str) -> Bool {
  before_closers(text).bytes.last() is some(',' | '.' | ';' | ':' | '!' | '?')
}

pub fn name(letter: Letter) -> Text { "{Char(u8(letter) + 'a')}" }

// Shows the letters in alphabetical piles, as in "aa b nnn".
pub fn Letters.piles(self) -> Text {
  var piles = List<Text>()
  for letter in 0..26 {
    if @counts[letter] > 0 { piles.push(name(letter).repeat(@counts[letter])) }
  }

  piles.join(" ")
}

expect joined("we sing", "owls weep", needs_comma: true) == "we sing, owls weep"
expect joined("(we sing)", "owls weep", needs_comma: true) == "(we sing), owls weep"
expect joined("we sing", ", owls weep") == "we sing , owls weep"
expect joined("we sing", ",owls") == "we sing ,owls"
expect Letters.of("Banana, 2 Zs!").piles() == "aaa b nn s z"
expect Letters.of("@[`\{").is_empty()
expect Letters.of("banana").size() == 6
expect Letters.of("banana").covers(Letters.of("Anna"))
expect not Letters.of("banana").covers(Letters.of("baba"))
expect Letters.of("banana").without(Letters.of("nab")).piles() == "aa n"
expect Letters.of("bob").without(Letters.of("banana")).piles() == "b o"
