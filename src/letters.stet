// Letters without their order: the heap, or what a word takes from it.

// 0 is a, and 25 is z.
pub type Letter = Int where 0 <= it < 26

pub data Letters { counts: [Size; 26] = [0; 26] }

// How many times a text has the letter, in either case.
pub spec fn occurrences(text: [u8], letter: Int) -> Int {
  text.count(byte => Int(byte) == 97 + letter or Int(byte) == 65 + letter)
}

// The text has exactly these letters, each as many times.
pub spec fn is_spelled_by(letters: Letters, text: [u8]) -> Bool {
  every letter in 0..26 { letters.counts[letter] == occurrences(text, letter) }
}

// Counts a to z, in either case. Text that a person typed goes through `spelling.plain` first.
pub fn Letters.of(text: Str) -> Letters {
  claim is_spelled_by(result, text.bytes)

  var letters = Letters {}
  for byte in text.bytes {
    if byte.is_letter() { letters.counts[Int(byte.lower_ascii() - 'a')] += 1 }
  }

  letters
}

pub fn Letters.size(self) -> Int { @counts.sum() }

pub fn Letters.is_empty(self) -> Bool {
  claim result == every letter in 0..26 { @counts[letter] == 0 }

  @counts.all(count => count == 0)
}

pub fn Letters.covers(self, part: Letters) -> Bool {
  claim result == every letter in 0..26 { part.counts[letter] <= @counts[letter] }

  for letter in 0..26 {
    if part.counts[letter] > @counts[letter] { return false }
  }

  true
}

// Leaves out as many of the part's letters as there are to leave out.
pub fn Letters.without(self, part: Letters) -> Letters {
  claim every letter in 0..26 {
    result.counts[letter] == max(@counts[letter] - part.counts[letter], 0)
  }

  var rest = Letters {}
  for letter in 0..26 {
    rest.counts[letter] = max(@counts[letter] - part.counts[letter], 0)
  }

  rest
}

pub fn name(letter: Letter) -> Text { "{Char(u8(letter) + 'a')}" }

// Shows the letters in alphabetical piles, as in "aa b nnn".
pub fn Letters.piles(self) -> Text {
  var piles = List<Text>()
  for letter in 0..26 {
    if @counts[letter] > 0 { piles.push(name(letter).repeat(@counts[letter])) }
  }

  piles.join(" ")
}

expect Letters.of("Banana, 2 Zs!").piles() == "aaa b nn s z"
expect Letters.of("@[`\{").is_empty()
expect Letters.of("banana").size() == 6
expect Letters.of("banana").covers(Letters.of("Anna"))
expect not Letters.of("banana").covers(Letters.of("baba"))
expect Letters.of("banana").without(Letters.of("nab")).piles() == "aa n"
expect Letters.of("bob").without(Letters.of("banana")).piles() == "b o"
