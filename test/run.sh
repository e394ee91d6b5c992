#!/bin/sh
# Plays the built program, $PROGRAM, in an empty folder.
set -eu

sorted_letters() { tr 'A-Z' 'a-z' | tr -cd 'a-z' | fold -w 1 | sort | tr -d '\n'; }

# Plays the moves on a sentence, and checks each printed line of the poem against it.
expect_poem() {
  printf "%s\n$2" "$1" | "$PROGRAM" > out
  tail -n "$3" out > poem
  wanted=$(echo "$1" | sorted_letters)
  while read -r line; do
    [ "$(echo "$line" | sorted_letters)" = "$wanted" ] || { echo "not an anagram: $line"; exit 1; }
  done < poem
}

repeated() { yes "$1" | head -n "$2" | tr '\n' ' '; }

expect_poem 'Dormitory' 'dirty\n' 1
expect_poem 'The quick brown fox jumps over the lazy dog' '\n\n/finish\n/mood dark\n/finish\n' 2
expect_poem "$(repeated 'It was the best of times, it was the worst of times.' 14)" '/finish\n' 1

# A book's worth of letters is too much to search. The partner says so, and still takes its turn.
{ repeated 'Call me Ishmael, and pass the salt.' 20000; printf '\nship\n'; } | "$PROGRAM" > out
grep -q '^I lay' out
[ "$(grep -c "I don't know" out)" = 2 ]
[ "$(grep -c 'can be finished' out)" = 0 ]

# A book keeps its pasted punctuation, and a long move keeps every one of its marks.
{
  repeated '“Call me Ishmael” — and pass the salt…' 20000; echo
  repeated 'ship — 1 !' 5000; echo
} | "$PROGRAM" > out
grep -q '^Crash! ""Call me Ishmael" -- and pass the salt\.\.\. "Call' out
[ "$(grep '^  Line 1: ship' out | grep -o 'ship -- 1 ! ' | wc -l)" -eq 5000 ]

# How many different lines the poem has, when it has that many in all.
different_lines() { tail -n "$1" out | tr -d ',.' | tr 'A-Z' 'a-z' | sort -u | wc -l; }

# A long poem doesn't repeat itself, even when it needs every line that the words can make.
yes /finish | head -n 850 | timeout 60 "$PROGRAM" Ada Lovelace > out
[ "$(different_lines 850)" -eq 850 ]

# Nor does one whose line is a book, which is too long to plan or search.
book=$(repeated 'Call me old, and pass the salt.' 20000)
printf '%s\n%s\n/finish\n\n/finish\n' "$book" "$book" | timeout 60 "$PROGRAM" > out
[ "$(grep -c '^Every letter is used' out)" -eq 3 ]
[ "$(different_lines 3)" -eq 3 ]

# A folder can't be read as input.
code=0
"$PROGRAM" Ada < . > out 2> errors || code=$?
[ "$code" = 1 ]
grep -q '^mosaic: ' errors

# A name in Latin-1 is refused on the command line, as it is when it's typed.
code=0
"$PROGRAM" "$(printf 'Zo\353')" Bell < /dev/null > out 2> errors || code=$?
[ "$code" = 2 ] || { echo "a sentence that isn't UTF-8 gave: $(head -n 1 out)"; exit 1; }
[ "$(cat errors)" = "mosaic: That isn't UTF-8 text." ]
