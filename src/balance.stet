// Judges how workable a heap is from its mix of letters, without looking for words.
import ./letters { Letter, Letters }

// Roughly how often English words use each letter, from a to z.
const shares: [F64; 26] = [
  0.080, 0.018, 0.032, 0.042, 0.120, 0.018, 0.026, 0.036, 0.072, 0.003, 0.010, 0.052, 0.027,
  0.066, 0.066, 0.025, 0.002, 0.068, 0.078, 0.072, 0.030, 0.010, 0.018, 0.003, 0.019, 0.003,
]

const vowel_share = 0.38
const vowels: [Letter; 5] = [0, 4, 8, 14, 20]
const q: Letter = 16
const u: Letter = 20
const y: Letter = 24

fn vowel_count(heap: Letters) -> Int { vowels.sum(vowel => heap.counts[vowel]) }

// How far the mix is from English: a chi-squared distance, with extra weight on the vowels. It's
// about 25 for ordinary text of any length.
pub fn strain(heap: Letters) -> F64 {
  if heap.is_empty() { return 0.0 }
  size = F64(heap.size())
  var squares = 0.0
  for letter in 0..26 { squares += F64(heap.counts[letter]).powi(2) / shares[letter] }
  spare_vowels = F64(vowel_count(heap)) - vowel_share * size
  (squares + 20.0 * spare_vowels.powi(2)) / size - size
}

pub type Warning =
  | q_without_u
  | few_vowels(count: Int)
  | many_vowels(count: Int)
  | rare_letters(Letters)
  | pile(letter: Letter, count: Int)

const rare = Letters.of("jkqvxz")

pub fn warnings(heap: Letters) -> List<Warning> {
  var found = List<Warning>(), rare_left = Letters {}, has_rare_pile = false
  size = heap.size()
  if heap.counts[q] > heap.counts[u] { found.push(:q_without_u) }

  // A y can stand in for a vowel, but never has to.
  voiced = vowel_count(heap) + heap.counts[y]
  if 4 * voiced < size { found.push(:few_vowels(voiced)) }
  if size >= 4 and 5 * vowel_count(heap) >= 3 * size { found.push(:many_vowels(vowel_count(heap))) }

  for letter in 0..26 {
    count = heap.counts[letter]
    is_pile = F64(count) > 2.0 + 2.5 * shares[letter] * F64(size)
    if rare.counts[letter] > 0 {
      rare_left.counts[letter] = count
      has_rare_pile = has_rare_pile or is_pile
    } else if is_pile {
      found.push(:pile(letter, count))
    }
  }

  are_many_rare = rare_left.size() >= 2 and 8 * rare_left.size() >= size
  if are_many_rare or has_rare_pile { found.push(:rare_letters(rare_left)) }
  found
}

pub fn Warning.advice(self) -> Text {
  match self {
    :q_without_u => "there's a q with no u to go with it."
    :few_vowels(0) => "the vowels are all gone."
    :few_vowels(count) => "vowels are running out, with just {count} left."
    :many_vowels(count) => "vowels are piling up, with {count} to place."
    :rare_letters(left) => "awkward letters are piling up: {left.piles()}."
    :pile(letter, count) => "the {letters.name(letter)}'s are piling up, with {count} to place."
  }
}
