#!/bin/sh
# Plays the built program, $PROGRAM, with sentences as long as a book, and a poem of 850 lines.
set -eu
. "$(dirname "$0")/helpers/functions.sh"

# A book's worth of letters is too much to search. The partner says so, and still takes its turn.
{ copies 20000 'Call me Ishmael, and pass the salt.'; printf '\nship\n'; } | "$PROGRAM" > out
grep -q '^I lay' out
[ "$(grep -c "I don't know" out)" = 2 ]
[ "$(grep -c 'can be finished' out)" = 0 ]

# A book keeps its pasted punctuation, and a long move keeps every one of its marks.
{
  copies 20000 '“Call me Ishmael” — and pass the salt…'; echo
  copies 5000 'ship — 1 !'; echo
} | "$PROGRAM" > out
grep -q '^Crash! ""Call me Ishmael" -- and pass the salt\.\.\. "Call' out
[ "$(grep '^  Line 1: ship' out | grep -o 'ship -- 1 ! ' | wc -l)" -eq 5000 ]

# How many different lines the poem has, when it has that many in all.
different_lines() { tail -n "$1" out | tr -d ',.' | tr 'A-Z' 'a-z' | sort -u | wc -l; }

# A long poem doesn't repeat itself, even when it needs every line that the words can make.
yes /finish | head -n 850 | timeout 60 "$PROGRAM" Ada Lovelace > out
[ "$(different_lines 850)" -eq 850 ]

# Nor does one whose line is a book, which is too long to plan or search.
book=$(copies 20000 'Call me old, and pass the salt.')
printf '%s\n%s\n/finish\n\n/finish\n' "$book" "$book" | timeout 60 "$PROGRAM" > out
[ "$(grep -c '^Every letter is used' out)" -eq 3 ]
[ "$(different_lines 3)" -eq 3 ]
