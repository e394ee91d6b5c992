// What the player can type. A command begins with a slash, so that any word can be laid.
import unicode
import ./lesson { Lesson, Standing }
import ./letters { Letters }
import ./lexicon { Mood }
import ./punctuation { is_mark }
import ./spelling

pub type Command =
  | lay(words: Text)
  | pass
  | hint
  | finish
  | undo
  | mood(Mood?)
  | teach(Lesson)
  | show_words
  | show_poem
  | help
  | quit

// Why a typed line can't be used, in words for the player.
pub data Mistake { message: Text }

pub const help_lines: List<Text> = [
  "WORDS        lay one word or more, with any punctuation you like",
  "/pass        let your partner lay the next word (or just press Enter)",
  "/hint        see which words your partner would lay, and where they lead",
  "/finish      let your partner lay the rest of the line",
  "/undo        put the latest word back on the heap, whoever laid it",
  "/mood [NAME] list the moods, or choose one for your partner",
  "/learn WORDS teach words, perhaps after noun:, verb:, adjective: or adverb:",
  "/ban WORDS   keep your partner from laying words, until you /learn them",
  "/words       list the words that you've taught and banned",
  "/poem        read the poem so far",
  "/quit        read the poem and leave",
]

pub fn decode(line: [u8]) -> Str {
  line.utf8() else fail Mistake { message: "That isn't UTF-8 text." }
}

// An arrow key arrives as a control character and a letter, which mustn't be taken for a tile.
fn is_editing_key(char: Char) -> Bool { unicode.category(char) is :control and not char.is_space() }

// Returns the text in plain ASCII, with single spaces between its words.
pub fn tidy(typed: Str) -> Text {
  if typed.chars.any(is_editing_key) {
    fail Mistake { message: "I can't follow arrow or control keys. Please type that again." }
  }

  text = spelling.plain(typed) catch e {
    fail Mistake { message: "I only have tiles for a to z. Please respell \"{e.letter}\"." }
  }

  text.words().list().join(" ")
}

pub fn parse_sentence(typed: Str) -> Text {
  sentence = tidy(typed)
  if Letters.of(sentence).is_empty() { fail Mistake { message: "There are no letters in that." } }
  sentence
}

pub fn parse(typed: Str) -> Command {
  text = tidy(typed)
  if typed.is_blank() { return :pass }
  if is_command(text) { parse_command(text) } else { :lay(parse_words(typed)) }
}

// A slash that stands apart in front of words is a mark, as in "/ dirty room".
fn is_command(text: Str) -> Bool {
  text.starts_with("/") and (not is_mark(text.cut(' ').0) or Letters.of(text).is_empty())
}

pub fn parse_command(typed: Str) -> Command {
  text = tidy(typed)
  lower = text.lower_ascii()
  if lower.strip_prefix("/mood ") is some(mood) { return :mood(parse_mood(mood)) }
  (name, words) = text.cut(' ')
  for standing in Standing.all {
    if name.lower_ascii() == standing.command {
      return :teach(parse_lesson(standing, words else ""))
    }
  }

  match lower {
    "/mood" => :mood(none)
    "/pass" => :pass
    "/hint" => :hint
    "/finish" => :finish
    "/undo" => :undo
    "/words" => :show_words
    "/poem" => :show_poem
    "/help" => :help
    "/quit" => :quit
    else => fail Mistake { message: "I don't understand \"{text}\". Try /help." }
  }
}

fn parse_mood(name: Str) -> Mood {
  Mood.from_name(name) else fail Mistake { message: "I know no \"{name}\" mood. /mood lists them." }
}

fn parse_lesson(standing: Standing, words: Str) -> Lesson {
  lesson.parse(standing, words) catch flaw {
    fail Mistake {
      message: match flaw {
        :no_words => "Name a word or more. Try /help."
        :not_a_word(entry) => "\"{entry}\" isn't a word."
      },
    }
  }
}

// A sign with no respelling counts as a space, but it can't cut a word off from its punctuation.
fn tidy_word(typed: Str) -> Text {
  var text = "", has_letters = false
  for piece in tidy(typed).words() {
    is_word = not is_mark(piece)
    if is_word and has_letters { text.add(" ") }
    text.add(piece)
    has_letters = has_letters or is_word
  }

  text
}

fn parse_words(typed: Str) -> Text {
  words = unicode.words(typed).map(word => tidy_word(word))
  text = words.filter(word => not word.is_empty()).join(" ")
  if text.is_empty() {
    fail Mistake { message: "Type a word from the heap, or /help." }
  }

  if Letters.of(text).is_empty() {
    fail Mistake { message: "There are no letters in \"{text.cut(' ').0}\"." }
  }

  text
}

expect parse("  Café,\t don’t ") == :lay("Cafe, don't")
expect parse(" ") == :pass
expect parse("undo") == :lay("undo")
expect parse(" /UNDO ") == :undo
expect parse("/undo 2") fails Mistake { message: "I don't understand \"/undo 2\". Try /help." }
expect parse("room 101") == :lay("room 101")
expect parse("101 !") fails Mistake { message: "There are no letters in \"101\"." }
expect parse("/ dirty") == :lay("/ dirty")
expect parse("/") fails Mistake { message: "I don't understand \"/\". Try /help." }
expect parse_sentence("1984!") fails Mistake { message: "There are no letters in that." }
expect parse("/mood  Dark") == :mood(:dark)
expect parse("/mood blue") fails Mistake { message: "I know no \"blue\" mood. /mood lists them." }
expect parse("★") fails Mistake { message: "Type a word from the heap, or /help." }
expect parse("/LEARN Zoë’s") is :teach(taught) and taught.forms[0].text == "Zoe's"
expect parse("/learn") fails Mistake { message: "Name a word or more. Try /help." }
expect parse("/learn R2d2") fails Mistake { message: "\"R2d2\" isn't a word." }
expect parse("/learned") fails Mistake { message: "I don't understand \"/learned\". Try /help." }
