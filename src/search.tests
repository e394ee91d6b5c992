import ./lesson
import ./lexicon
import ./models { all_lines, can_be_finished, sorted_letters }
import ./poem { Poem }
import ./samples { built_in }

type Tile = a | b | c | d
type Tiles = List<Tile> where 1 <= it.size <= 4

fn spell(tiles: [Tile]) -> Text { tiles.map(tile => tile.name).join("") }

fn vocabulary_of(texts: [Text]) -> Vocabulary { Vocabulary.new(texts.map(text => Word.new(text))) }

test "agrees with a slow model, or admits that it was cut short" (
  heap_halves: (Tiles, Tiles),
  word_tiles: List<Tiles>,
  steps: u8,
) {
  heap = spell(heap_halves.0 + heap_halves.1)
  texts = Set.of(word_tiles.first_items(8).map(tiles => spell(tiles))).keys()
  budget = each(Int(steps), 1_000_000)
  core_size = each(texts.size, texts.size / 2)
  var vocabulary = vocabulary_of(texts[..core_size])
  vocabulary.add_list(texts[core_size..])
  match find_finish(Letters.of(heap), vocabulary, budget) {
    :finishable(picks) => {
      finish = phrase.text(picks, vocabulary.words)
      expect finish.words().all(word => texts.has(word))
      expect sorted_letters(finish) == sorted_letters(heap)
    }
    :dead_end => expect not can_be_finished(sorted_letters(heap), texts)
    :unknown => expect budget < 1_000_000
  }
}

test "a dead end is unknown until every way has been tried" {
  vocabulary = vocabulary_of(["ab", "aabb"])
  expect find_finish(Letters.of("aaabb"), vocabulary, 3) == :unknown
  expect find_finish(Letters.of("aaabb"), vocabulary, 100) == :dead_end
}

test "a finish that's too long to reach is unknown" {
  heap = Letters.of("a".repeat(max_words + 1))
  expect find_finish(heap, vocabulary_of(["a"]), 1_000_000) == :unknown
}

test "finishes real sentences with the real vocabulary" {
  heap = Letters.of(
    each(
      "William Shakespeare",
      "The quick brown fox jumps over the lazy dog",
      "It was the best of times, it was the worst of times, it was the age of wisdom",
    )
  )
  expect find_finish(heap, built_in, 200_000) is :finishable(picks)
    and Letters.of(phrase.text(picks, lexicon.words)) == heap
}

test "a list never changes a finish that's found without it, whatever is taught after it" (
  heap_halves: (Tiles, Tiles),
  listed: List<Tiles>,
  lessons: List<(lesson.Standing, Tiles)>,
  steps: u8,
) {
  heap = Letters.of(spell(heap_halves.0 + heap_halves.1))
  var plain = vocabulary_of(["a", "bc", "d", "cab"]), long = copy plain
  long.add_list(listed.map(tiles => spell(tiles)))
  for (standing, tiles) in lessons.first_items(12) {
    plain.teach(lesson.parse(standing, spell(tiles)))
    long.teach(lesson.parse(standing, spell(tiles)))
  }

  :finishable(picks) = find_finish(heap, plain, Int(steps)) else return
  expect find_finish(heap, long, Int(steps)) is :finishable(same)
    and phrase.text(same, long.words) == phrase.text(picks, plain.words)
}

test "finds each line that a slow model does, once, and then no more" (
  word_tiles: List<Tiles>,
  heap_halves: (u8, u8),
) {
  texts = Set.of(["a", "bc"] + word_tiles.first_items(6).map(tiles => spell(tiles))).keys()
  heap =
    (texts[Int(heap_halves.0) % texts.size] + texts[Int(heap_halves.1) % texts.size]).first_bytes(6)
  core_size = each(texts.size, texts.size / 2)
  var vocabulary = vocabulary_of(texts[..core_size]), poem = Poem.new(heap)
  vocabulary.add_list(texts[core_size..])
  wanted = all_lines(sorted_letters(heap), texts).sorted()
  for _ in 0..=min(wanted.size, 60) {
    repeats = Repeats.of(poem, vocabulary)
    picks = find_new_finish(poem.heap(), vocabulary, repeats, 1_000_000) else {
      expect poem.lines.sorted() == wanted
      return
    }

    line = phrase.text(picks, vocabulary.words)
    expect not poem.lines.has(line) and wanted.has(line) and poem.lay(line)
  }
}

test "the search for a new line keeps to its budget" {
  heap = Letters.of("Krzysztof Szczepanski".repeat(3))
  expect find_new_finish(heap, built_in, Repeats.new(), 100_000) is none
  expect find_new_finish(Letters.of("owl"), built_in, Repeats.new(), 0) is none
}

test "a heap that's out of reach with a list is still a dead end if no word takes a letter" {
  var vocabulary = vocabulary_of(["a"])
  vocabulary.add_list(["b", "ab", "aab"])
  heap = "ab".repeat(100)
  expect find_finish(Letters.of(heap), vocabulary, 12) == :unknown
  expect find_finish(Letters.of(heap + "c"), vocabulary, 12) == :dead_end
}
