// The marks in a line, and the rules for the spaces and commas that join its words.
import ./letters { Letters, occurrences }

// A mark is digits or punctuation that stand between spaces, so it's a word with no letters.
pub fn is_mark(word: Str) -> Bool {
  claim result == every letter in 0..26 { occurrences(word.bytes, letter) == 0 }

  Letters.of(word).is_empty()
}

// The line has no letter after its last space.
pub spec fn ends_in_mark(line: [u8]) -> Bool {
  start = if line.find_last(' ') is some(space) { space + 1 } else { 0 }
  every letter in 0..26 { occurrences(line[start..], letter) == 0 }
}

// The line ends in a stop or a dash, and then perhaps some closing quotes and brackets.
pub spec fn ends_in_stop_or_dash(line: [u8]) -> Bool {
  any at in 0..line.size {
    line[at] is ',' | '.' | ';' | ':' | '!' | '?' | '-'
      and every later in at + 1..line.size { line[later] is '"' | '\'' | ')' | ']' }
  }
}

// Puts a space between two runs of words, unless one is empty. A comma that's needed goes before
// the space, unless a mark, a stop or a dash is there already.
pub fn joined(first: Str, second: Str, needs_comma: Bool = false) -> Text {
  claim if first.is_empty() or second.is_empty() {
    result == first + second
  } else if needs_comma
      and not ends_in_mark(first.bytes)
      and not ends_in_stop_or_dash(first.bytes) {
    result == first + ", " + second
  } else {
    result == first + " " + second
  }

  claim every letter in 0..26 {
    occurrences(result.bytes, letter)
      == occurrences(first.bytes, letter) + occurrences(second.bytes, letter)
  }

  if first.is_empty() or second.is_empty() { return first + second }
  if needs_comma and takes_comma(first) { "{first}, {second}" } else { "{first} {second}" }
}

fn takes_comma(line: Str) -> Bool {
  last = line.cut_last(' ').1 else line
  not is_mark(last) and not ends_clause(line) and not before_closers(line).ends_with("-")
}

const closers = ascii_set(`"')]`)

fn before_closers(text: Str) -> Str { text.trim_end_chars(closers) }

// Whether the text ends in a stop, perhaps with quotes or brackets closing behind it.
pub fn ends_clause(text: Str) -> Bool {
  before_closers(text).bytes.last() is some(',' | '.' | ';' | ':' | '!' | '?')
}

expect joined("we sing", "owls weep", needs_comma: true) == "we sing, owls weep"
expect joined("(we sing)", "owls weep", needs_comma: true) == "(we sing), owls weep"
expect joined("we sing", ", owls weep") == "we sing , owls weep"
expect joined("we sing", ",owls") == "we sing ,owls"
