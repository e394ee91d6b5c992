// The slow models that tests compare the program with. They work on plain texts, and mustn't call
// the code that they check. A heap here is a sorted list of lower-case letters.
import ./poem { Poem }

pub table Verdict | text: Str {
  finishable      | "This line can be finished."
  dead_end        | "None of my words will finish this line. Use one of your own, or /undo."
  unknown         | "My search was cut short, so I don't know if there's a finish."
}

// Commas are left out, since the partner adds its own.
pub fn words_of(text: Str) -> List<Text> { text.replace(",", "").words().map(word => "{word}") }

pub fn sorted_letters(text: Str) -> List<u8> {
  text.lower_ascii().bytes.filter(byte => byte.is_letter()).sorted()
}

// What's left of the heap after these words, or none if it's short of a letter.
pub fn crossed_off(heap: [u8], words: Str) -> List<u8>? {
  var left = copy heap
  for letter in sorted_letters(words) { left.remove(try left.find(letter)) }
  left
}

// Crosses off each word's letters in turn, in every possible order.
pub fn can_be_finished(heap: [u8], words: [Text]) -> Bool {
  heap.is_empty()
    or words.any(word => crossed_off(heap, word) is some(rest) and can_be_finished(rest, words))
}

// Every run of the words that has just the heap's letters.
pub fn all_lines(heap: [u8], words: [Text]) -> List<Text> {
  if heap.is_empty() { return [""] }
  words.flat_map(word => {
    rest = crossed_off(heap, word) else return List<Text>()
    all_lines(rest, words).map(line => "{word} {line}".trim_end())
  })
}

// Two lines are the same if they match in lower case, with each of , . ; : ! ? read as a space.
pub fn plainly(line: Str) -> Text {
  var text = line.lower_ascii()
  for stop in [",", ".", ";", ":", "!", "?"] { text = text.replace(stop, " ") }
  text.words().list().join(" ")
}

pub fn has_line(poem: Poem, line: Str) -> Bool {
  poem.lines.any(had => plainly(had) == plainly(line))
}

// What's left of the poem's original after the start of a line.
pub fn heap_after(poem: Poem, line: Str) -> List<u8> {
  crossed_off(sorted_letters(poem.original), line) else panic("\"{line}\" isn't in the heap")
}

// Whether the words can complete this line as one that the poem doesn't have.
pub fn can_be_new(poem: Poem, line: Str, words: [Text]) -> Bool {
  all_lines(heap_after(poem, line), words).any(ending => not has_line(poem, "{line} {ending}"))
}
