// A run of the partner's words. Each is a position in its vocabulary and not a text, so a phrase
// can't hold anything else.
import ./letters { Letters, occurrences }
import ./lexicon { Word }

// A word that starts a new clause needs a comma before it.
pub data Pick { at: Size, needs_comma: Bool = false }

// How many times the letter occurs in the picked words.
pub spec fn tally(picks: [Pick], words: [Word], letter: Int) -> Int {
  picks.sum(pick => {
    if pick.at < words.size { words[pick.at].letters.counts[letter] } else { 0 }
  })
}

// These are words of the vocabulary, and none is banned.
pub spec fn is_allowed(picks: [Pick], words: [Word]) -> Bool {
  every pick in picks { pick.at < words.size and not words[pick.at].is_banned }
}

// The partner may lay these words, and together they have exactly the heap's letters.
pub spec fn is_finish(picks: [Pick], words: [Word], heap: Letters) -> Bool {
  is_allowed(picks, words)
    and every letter in 0..26 { tally(picks, words, letter) == heap.counts[letter] }
}

// The picked words in order, with a comma or a space between each two. A comma before the first
// is left to the line that they join.
pub spec fn written(picks: [Pick], words: [Word]) -> [u8] {
  last = picks.last() else return []
  word = words.get(last.at) else return []
  gap = if picks.size == 1 { "" } else if last.needs_comma { ", " } else { " " }
  written(picks[..picks.size - 1], words) + gap.bytes + word.text.bytes
}

pub fn text(picks: [Pick], words: [Word]) -> Text {
  claim result.bytes == written(picks, words)
  claim every pick in picks { pick.at < words.size }
  claim every letter in 0..26 {
    occurrences(result.bytes, letter) == tally(picks, words, letter)
  }

  var line = ""
  for place, pick in picks {
    invariant line.bytes == written(picks[..place], words)

    if place > 0 {
      line.add(if pick.needs_comma { ", " } else { " " })
    }

    line.add(words[pick.at].text)
  }

  line
}

pub fn has_banned(picks: [Pick], words: [Word]) -> Bool {
  claim result != is_allowed(picks, words)

  picks.any(pick => words[pick.at].is_banned)
}

// How many of the words the grammar has to guess at.
pub fn guesses(picks: [Pick], words: [Word]) -> Int {
  picks.count(pick => not words[pick.at].has_kind())
}

// The heap that these words would finish.
pub fn letters_of(picks: [Pick], words: [Word]) -> Letters {
  claim if is_allowed(picks, words) { is_finish(picks, words, result) }

  Letters.of(text(picks, words))
}

test "a phrase is written with spaces, and a comma before each new clause" {
  words = [Word.new("owls"), Word.new("weep"), Word.new("I")]
  picks = [Pick { at: 0 }, Pick { at: 1 }, Pick { at: 2, needs_comma: true }, Pick { at: 1 }]
  expect text(picks, words) == "owls weep, I weep"
  expect text(picks[2..], words) == "I weep"
  expect text([], words) == ""
}
