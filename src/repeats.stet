// The ways in which the partner's words could turn the line in progress into one that the poem has.
// They're kept as a tree, so that a search can follow them word by word, however long the poem.
import ./letters { Letters }
import ./lexicon { Word }
import ./phrase { Pick, is_finish }
import ./poem { Poem, wording }
import ./vocabulary { Vocabulary }

// How far some words have followed the poem's lines. It's none once they've left them all.
pub type Trail = Size?

pub type Repeats {
  // Where a word, by its position in the vocabulary, leads from each point.
  next: Map<(Size, Size), Size> = Map(),
  ends: Set<Size> = Set(),
}

pub fn Repeats.new() -> Repeats { Repeats {} }

// Where the line in progress stands.
pub fn Repeats.start() -> Trail { 0 }

// With `next_word`, it's the tree as it would be once that's laid.
pub fn Repeats.of(poem: Poem, vocabulary: Vocabulary, next_word: Str = "") -> Repeats {
  var repeats = Repeats.new()
  if poem.lines.is_empty() { return repeats }
  laid = wording(poem.draft) + wording(next_word)
  for line in poem.lines {
    words = wording(line)
    if words.first_items(laid.size) != laid { continue }
    repeats.add(own_words(words[laid.size..], vocabulary) else continue)
  }

  repeats
}

// Returns none if the partner couldn't lay just these, as with a mark or a word in quotes.
fn own_words(words: [Text], vocabulary: Vocabulary) -> List<Size>? {
  var positions = List<Size>()
  for word in words {
    at = try vocabulary.position(word)
    if not vocabulary.words[at].text.equals_no_case_ascii(word) { return none }
    positions.push(at)
  }

  positions
}

fn Repeats.add(edit self, ending: [Size]) {
  var point: Size = 0
  for at in ending {
    unused = @next.size + 1
    point = @next.get_or_insert((point, at), unused)
  }

  @ends.add(point)
}

pub fn Repeats.follow(self, trail: Trail, at: Size) -> Trail { try @next.get((try trail, at)) }

// Whether these words would complete a line that the poem has.
pub fn Repeats.has(self, picks: [Pick]) -> Bool {
  var trail = Repeats.start()
  for pick in picks { trail = @follow(trail, pick.at) }
  trail is some(point) and @ends.has(point)
}

// The same words in an order that makes a new line, which is their own if that will do. Each order
// that fails is a line of the poem, so it never tries many more than the poem has lines.
pub fn Repeats.new_order(self, picks: [Pick]) -> List<Pick>? {
  claim if result is some(order) { finishes_alike(order, picks) }
  claim if result is some(order) {
    order.size == picks.size and if picks.size == 1 { order[0].at == picks[0].at }
  }

  if not @has(picks) { return picks }

  // Their commas were meant for the old order.
  first = picks.map(pick => Pick { at: pick.at })
  var order = copy first
  loop {
    invariant is_permutation(order, first)

    advance(edit order)
    if order == first { return none }
    if not @has(order) { return order }
  }
}

// The one finishes any heap that the other does.
pub spec fn finishes_alike(order: [Pick], picks: [Pick]) -> Bool {
  every words: List<Word>, heap: Letters {
    if is_finish(picks, words, heap) { is_finish(order, words, heap) }
  }
}

// Goes to the next order, as a dictionary would list them, and from the last back to the first.
fn advance(edit order: [Pick]) {
  claim is_permutation(order, old order)

  if order.is_empty() { return }
  var tail = order.size - 1
  while tail > 0 and order[tail - 1].at >= order[tail].at { tail -= 1 }
  order[tail..].reverse()
  if tail == 0 { return }
  var larger = tail
  while order[larger].at <= order[tail - 1].at { larger += 1 }
  order.swap(tail - 1, larger)
}
