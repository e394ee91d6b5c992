// The finished lines, and the line that's being laid. Only this module can change them.
import ./letters { Letters, occurrences }
import ./punctuation

pub type Poem {
  pub readonly original: Text,
  pub readonly lines: List<Text> = [],
  pub readonly draft: Text = "",
}
  // Every finished line uses exactly the letters of the original, each as many times.
  claim every line in @lines { is_anagram(line.bytes, @original.bytes) }
  // The line in progress never uses a letter more often than the original does.
  claim is_within(@draft.bytes, @original.bytes)
  // Nor does it use them all, since there would be nothing left to finish it with.
  claim @draft.is_empty() or not is_anagram(@draft.bytes, @original.bytes)

spec fn is_anagram(text: [u8], original: [u8]) -> Bool {
  every letter in 0..26 { occurrences(text, letter) == occurrences(original, letter) }
}

spec fn is_within(text: [u8], original: [u8]) -> Bool {
  every letter in 0..26 { occurrences(text, letter) <= occurrences(original, letter) }
}

// The finished line at that position, or else the one in progress.
pub spec fn Poem.line(self, at: Int) -> Text { @lines.get(at) else @draft }

pub data Shortage { missing: Letters }

pub fn Poem.new(original: Str) -> Poem {
  claim result.original == original and result.lines.is_empty() and result.draft.is_empty()

  Poem { original }
}

// The heap is worked out each time and never stored, so it can't drift from the line.
pub fn Poem.heap(self) -> Letters {
  // Each letter of the original is either in the line or in the heap.
  claim every letter in 0..26 {
    result.counts[letter] + occurrences(@draft.bytes, letter)
      == occurrences(@original.bytes, letter)
  }

  Letters.of(@original).without(Letters.of(@draft))
}

const stops = ascii_set(" ,.;:!?")

// The words and marks by which lines are compared: in lower case, with , . ; : ! ? read as spaces.
pub fn wording(line: Str) -> List<Text> {
  line.split_in(stops).filter(part => not part.is_empty()).map(part => part.lower_ascii())
}

// One of the finished lines is the same as this one.
pub spec fn Poem.has_line(self, line: Str) -> Bool {
  any had in @lines { wording(had) == wording(line) }
}

// Whether these words would complete the line in progress, and make it the same as a finished one.
pub fn Poem.is_repeated_by(self, words: Str, needs_comma: Bool = false) -> Bool {
  claim result
    == (Letters.of(words) == @heap() and @has_line(punctuation.joined(@draft, words, needs_comma)))

  if Letters.of(words) != @heap() { return false }
  longer = wording(punctuation.joined(@draft, words, needs_comma))
  @lines.any(line => wording(line) == longer)
}

// Adds words to the line. If they empty the heap, the line joins the poem, and this returns true.
pub fn Poem.lay(edit self, words: Str, needs_comma: Bool = false) -> Bool {
  spec longer = punctuation.joined(old @draft, words, needs_comma)
  claim succeeds == every letter in 0..26 {
    occurrences(old @draft.bytes, letter) + occurrences(words.bytes, letter)
      <= occurrences(@original.bytes, letter)
  }

  claim if fails { identical(self, old self) }
  claim @original == old @original
  claim if succeeds { result == is_anagram(longer.bytes, @original.bytes) }
  claim if succeeds and result { @lines == old @lines + [longer] and @draft.is_empty() }
  claim if succeeds and not result { @lines == old @lines and @draft == longer }

  heap = @heap()
  needed = Letters.of(words)
  if not heap.covers(needed) { fail Shortage { missing: needed.without(heap) } }

  line = punctuation.joined(@draft, words, needs_comma)
  is_finished = heap.without(needed).is_empty()
  if is_finished {
    @lines.push(line)
    @draft = ""
  } else {
    @draft = line
  }

  is_finished
}

// Takes back the latest word or mark. Between lines, that's the end of the last finished one, which
// is reopened if it loses a letter.
pub fn Poem.take_back(edit self) -> Text? {
  spec at = if (old @draft).is_empty() { (old @lines).size - 1 } else { (old @lines).size }
  claim @original == old @original
  claim (result is none) == ((old @draft).is_empty() and (old @lines).is_empty())
  claim if result is none { identical(self, old self) }

  // Only the latest line changes, and all that it loses is what follows its last space.
  claim if result is not none { @ends_at(at, old @lines) }
  claim if not (old @draft).is_empty() { @lines == old @lines }
  claim if result is some(word) { is_cut((old self).line(at), @line(at), word) }

  is_between_lines = @draft.is_empty()
  line = if is_between_lines { try @lines.pop() } else { copy @draft }
  space = line.find_last(' ') else {
    @draft = ""
    return line
  }

  (rest, word) = (line[..space], line[space + 1..])
  prove every letter in 0..26 {
    occurrences(line.bytes, letter)
      == occurrences(rest.bytes, letter) + occurrences(word.bytes, letter)
  }

  if is_between_lines and punctuation.is_mark(word) { @lines.push(rest) } else { @draft = rest }

  word
}

// The line at that position is the poem's last, finished or not, and those before it are as given.
pub spec fn Poem.ends_at(self, at: Int, lines: [Text]) -> Bool {
  0 <= at <= lines.size
    and (@lines == lines[..at] or (@lines == lines[..at] + [@line(at)] and @draft.is_empty()))
}

// The word is what follows the line's last space, or the whole line if it has none.
pub spec fn is_cut(line: Str, rest: Str, word: Str) -> Bool {
  not word.has(' ') and (line == rest + " " + word or (line == word and rest.is_empty()))
}
