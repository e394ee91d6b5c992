// The finished lines, and the line that's being laid. Only this module can change them.
import ./letters { Letters, occurrences }

pub type Poem {
  pub readonly original: Text,
  pub readonly lines: List<Text> = [],
  pub readonly draft: Text = "",
}
  // Every finished line uses exactly the letters of the original, each as many times.
  claim every line in @lines { is_anagram(line.bytes, @original.bytes) }
  // The line in progress never uses a letter more often than the original does.
  claim is_within(@draft.bytes, @original.bytes)

spec fn is_anagram(text: [u8], original: [u8]) -> Bool {
  every letter in 0..26 { occurrences(text, letter) == occurrences(original, letter) }
}

spec fn is_within(text: [u8], original: [u8]) -> Bool {
  every letter in 0..26 { occurrences(text, letter) <= occurrences(original, letter) }
}

// The finished line at that position, or else the one in progress.
pub spec fn Poem.line(self, at: Int) -> Text { @lines.get(at) else @draft }

pub data Shortage { missing: Letters }

pub fn Poem.new(original: Str) -> Poem {
  claim result.original == original and result.lines.is_empty() and result.draft.is_empty()

  Poem { original }
}

// The heap is worked out each time and never stored, so it can't drift from the line.
pub fn Poem.heap(self) -> Letters {
  // Each letter of the original is either in the line or in the heap.
  claim every letter in 0..26 {
    result.counts[letter] + occurrences(@draft.bytes, letter)
      == occurrences(@original.bytes, letter)
  }

  Letters.of(@original).without(Letters.of(@draft))
}

// Adds words to the line. If they empty the heap, the line joins the poem, and this returns true.
pub fn Poem.lay(edit self, words: Str, needs_comma: Bool = false) -> Bool {
  spec longer = letters.joined(old @draft, words, needs_comma)
  claim succeeds == every letter in 0..26 {
    occurrences(old @draft.bytes, letter) + occurrences(words.bytes, letter)
      <= occurrences(@original.bytes, letter)
  }

  claim if fails { identical(self, old self) }
  claim @original == old @original
  claim if succeeds { result == is_anagram(longer.bytes, @original.bytes) }
  claim if succeeds and result { @lines == old @lines + [longer] and @draft.is_empty() }
  claim if succeeds and not result { @lines == old @lines and @draft == longer }

  heap = @heap()
  needed = Letters.of(words)
  if not heap.covers(needed) { fail Shortage { missing: needed.without(heap) } }

  line = letters.joined(@draft, words, needs_comma)
  is_finished = heap.without(needed).is_empty()
  if is_finished {
    @lines.push(line)
    @draft = ""
  } else {
    @draft = line
  }

  is_finished
}

// Returns the latest word to the heap. Between lines, that reopens the last finished one.
pub fn Poem.take_back(edit self) -> Text? {
  spec reopens = (old @draft).is_empty() and not (old @lines).is_empty()
  spec latest = if reopens { (old @lines)[(old @lines).size - 1] } else { old @draft }
  claim @original == old @original
  claim (result is none) == ((old @draft).is_empty() and (old @lines).is_empty())
  claim if result is none { identical(self, old self) }

  // Only the line that's reopened leaves the poem, and all that it loses is its last word.
  claim if reopens { @lines + [latest] == old @lines } else { @lines == old @lines }
  claim if result is some(word) {
    not word.has(' ') and (latest == @draft + " " + word or (latest == word and @draft.is_empty()))
  }

  line = if @draft.is_empty() { try @lines.pop() } else { copy @draft }
  space = line.find_last(' ') else {
    @draft = ""
    return line
  }

  @draft = line[..space]
  line[space + 1..]
}
