// A dictionary, which has a word on each line.
import ./command
import ./lesson
import ./letters { Letters }

pub type WordList { pub readonly words: List<Text> = [], skipped: Int = 0 }

pub fn WordList.new() -> WordList { WordList {} }

pub fn WordList.add_line(edit self, line: [u8]) {
  text = line.utf8()
  if text?.is_blank() == true { return }
  if text is some(typed) and word_in(typed) is some(word) {
    @words.push(word)
  } else {
    @skipped += 1
  }
}

// Single letters would finish every heap.
fn word_in(line: Str) -> Text? {
  word = command.tidy(line) catch _ { return none }
  if lesson.is_word(word) and Letters.of(word).size() >= 2 { word } else { none }
}

pub fn WordList.summary(self) -> Text { "Word list: {@words.size} read, {@skipped} skipped." }

expect word_in(" \tZoë’s\r") == "Zoe's"
expect word_in("ß") == "ss"

test "a line that isn't one word of two letters or more is skipped" {
  var list = WordList.new()
  list.add_line(each("a", "é", "ice cream", "r2d2", "x-", "да", "★", "noun: owl", "\u{1b}[Aowl"))
  list.add_line([0xff, 'o', 'k'])
  expect list.summary() == "Word list: 0 read, 2 skipped."
}

test "a blank line isn't counted, and a repeated word is" {
  var list = WordList.new()
  for line in ["owl", "", " \t", "\u{a0}", "OWL"] { list.add_line(line) }
  expect list.summary() == "Word list: 2 read, 0 skipped."
}
