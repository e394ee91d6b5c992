#!/bin/sh
# Plays the built program, $PROGRAM, with lists of 200,000 words and names of 30 letters.
set -eu

# Prints words made of the given letters. Every 30th begins with the prefix.
word_list() {
  awk -v letters="$1" -v prefix="$2" 'BEGIN {
    seed = 1
    while (count < 200000) {
      word = count % 30 == 0 ? prefix : ""
      left = letters
      for (size = 4 + seed % 5; size > 0; size--) {
        seed = seed * 16807 % 2147483647
        at = seed % length(left) + 1
        word = word substr(left, at, 1)
        left = substr(left, 1, at - 1) substr(left, at + 1)
      }
      if (!(word in seen)) { seen[word]; print word; count++ }
    }
  }'
}

# Starting and each reply should take a second at most. The limit leaves room for a busy machine.
play() { printf "$2" | timeout 20 "$PROGRAM" --words list "$1"; }

# Every word fits the heap, but the verse is what it would be without them.
name='Lexandria Constantinopoulos Mira'
word_list lexandriaconstantinopoulosmira '' > list
play "$name" '/hint\n\n/finish\n' > out
[ "$(head -n 1 out)" = 'Word list: 200000 read, 0 skipped.' ]
printf '/hint\n\n/finish\n' | "$PROGRAM" "$name" > without
tail -n +2 out | cmp - without

# Only the list can finish this name, and it does so in a new way each time.
word_list khrushchevkrzysztofvivaldizqxj '' > list
play 'Khrushchev Krzysztof Vivaldi Zqxj' '/finish\n/finish\n/finish\n/finish\n' > out
[ "$(grep -c '^Every letter is used' out)" -eq 4 ]
[ "$(tail -n 4 out | tr -d , | sort -u | wc -l)" -eq 4 ]

# Two q's share one u, so thousands of words are dead ends. Trying each would take minutes.
word_list alexandriaconstantinopolism qu > list
play 'Alexandria Constantinopolism Qqu' '\n' > out
grep -q '^I pass' out

# A long sentence took seconds for each reply, and four copies of it half a minute.
address='Four score and seven years ago our fathers brought forth on this continent, a new nation,
conceived in Liberty, and dedicated to the proposition that all men are created equal. '
word_list etaoinshrdlucm '' > list
play "$address$address$address$address" '\n/hint\n/finish\n' > out
grep -q '^Every letter is used' out
