# What the scripts in test/ and slow/ share. This isn't a test, and loading it runs nothing.

# copies COUNT TEXT prints the text that many times, with a space after each.
copies() { for _ in $(seq "$1"); do printf '%s ' "$2"; done; }

# word_list LETTERS PREFIX prints 200,000 words of those letters. Every 30th begins with the prefix.
word_list() {
  awk -v letters="$1" -v prefix="$2" 'BEGIN {
    seed = 1
    while (count < 200000) {
      word = count % 30 == 0 ? prefix : ""
      left = letters
      for (size = 4 + seed % 5; size > 0; size--) {
        seed = seed * 16807 % 2147483647
        at = seed % length(left) + 1
        word = word substr(left, at, 1)
        left = substr(left, 1, at - 1) substr(left, at + 1)
      }
      if (!(word in seen)) { seen[word]; print word; count++ }
    }
  }'
}

address='Four score and seven years ago our fathers brought forth on this continent, a new nation,
conceived in Liberty, and dedicated to the proposition that all men are created equal.'

# Every word fits the address, and one in the middle takes a q with no u.
address_word_list() { word_list etaoinshrdlucm '' | sed '100000s/.*/qat/'; }

# play_with_list SECONDS SENTENCE MOVES plays with the words in ./list, and prints to ./out.
play_with_list() {
  printf "$3" | timeout "$1" "$PROGRAM" --words list "$2" > out ||
    { echo "too slow, or failed, on $(echo "$2" | wc -c) characters"; exit 1; }
}
