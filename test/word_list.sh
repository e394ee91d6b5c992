# Prints words made of the given letters. Every 30th begins with the prefix.
word_list() {
  awk -v letters="$1" -v prefix="$2" 'BEGIN {
    seed = 1
    while (count < 200000) {
      word = count % 30 == 0 ? prefix : ""
      left = letters
      for (size = 4 + seed % 5; size > 0; size--) {
        seed = seed * 16807 % 2147483647
        at = seed % length(left) + 1
        word = word substr(left, at, 1)
        left = substr(left, 1, at - 1) substr(left, at + 1)
      }
      if (!(word in seen)) { seen[word]; print word; count++ }
    }
  }'
}
