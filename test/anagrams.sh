#!/bin/sh
# Checks that each line which the built program, $PROGRAM, prints in a poem is an anagram.
set -eu
. "$(dirname "$0")/helpers/functions.sh"

sorted_letters() { tr 'A-Z' 'a-z' | tr -cd 'a-z' | fold -w 1 | sort | tr -d '\n'; }

# Plays the moves on a sentence, and checks each printed line of the poem against it.
expect_poem() {
  printf "%s\n$2" "$1" | "$PROGRAM" > out
  tail -n "$3" out > poem
  wanted=$(echo "$1" | sorted_letters)
  while read -r line; do
    [ "$(echo "$line" | sorted_letters)" = "$wanted" ] || { echo "not an anagram: $line"; exit 1; }
  done < poem
}

expect_poem 'Dormitory' 'dirty\n' 1
expect_poem 'The quick brown fox jumps over the lazy dog' '\n\n/finish\n/mood dark\n/finish\n' 2
expect_poem "$(copies 14 'It was the best of times, it was the worst of times.')" '/finish\n' 1
