#!/bin/sh
# Plays the built program, $PROGRAM, with a list of 200,000 words and sentences of up to a page.
set -eu
. "$(dirname "$0")/word_list.sh"

address='Four score and seven years ago our fathers brought forth on this continent, a new nation,
conceived in Liberty, and dedicated to the proposition that all men are created equal. '
copies() { for _ in $(seq "$1"); do printf '%s' "$address"; done; }

# Every word fits these heaps, and one in the middle takes a q with no u.
word_list etaoinshrdlucm '' | sed '100000s/.*/qat/' > list

# Each reply should take about two seconds at most. The limit leaves room for a busy machine.
play() {
  printf "${2-}\n/undo\n/hint\n/finish\n" | timeout 25 "$PROGRAM" --words list "$1" > out ||
    { echo "too slow, or failed, on $(echo "$1" | wc -c) characters"; exit 1; }
}

# Four copies are nearly the most that it plans, and twenty are a page.
for count in 1 4 20; do
  # Its own words can finish this one.
  play "$(copies $count)"
  [ $count = 20 ] || grep -q '^Every letter is used' out

  # Only the list can finish this one.
  play "$(copies $count | tr -d u)"
  [ $count = 20 ] || grep -q '^I lay ".*qat' out

  # This one has more q's than u's, so every search goes on until it's cut short.
  play "$(copies $count | sed 's/equal/eqqqqqual/g')" '/ban qat\n'
  grep -q '^I have no finish to lay' out
done
