#!/bin/sh
# Plays the built program, $PROGRAM, with lists of 200,000 words and names of 30 letters.
set -eu
. "$(dirname "$0")/helpers/functions.sh"

# Starting and each reply should take a second at most. The limit leaves room for a busy machine.
seconds=20

# Every word fits the heap, but the verse is what it would be without them.
name='Lexandria Constantinopoulos Mira'
word_list lexandriaconstantinopoulosmira '' > list
play_with_list $seconds "$name" '/hint\n\n/finish\n'
[ "$(head -n 1 out)" = 'Word list: 200000 read, 0 skipped.' ]
printf '/hint\n\n/finish\n' | "$PROGRAM" "$name" > without
tail -n +2 out | cmp - without

# Only the list can finish this name, and it does so in a new way each time.
word_list khrushchevkrzysztofvivaldizqxj '' > list
play_with_list $seconds 'Khrushchev Krzysztof Vivaldi Zqxj' '/finish\n/finish\n/finish\n/finish\n'
[ "$(grep -c '^Every letter is used' out)" -eq 4 ]
[ "$(tail -n 4 out | tr -d , | sort -u | wc -l)" -eq 4 ]

# Two q's share one u, so thousands of words are dead ends. Trying each would take minutes.
word_list alexandriaconstantinopolism qu > list
play_with_list $seconds 'Alexandria Constantinopolism Qqu' '\n'
grep -q '^I pass' out
