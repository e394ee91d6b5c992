#!/bin/sh
# Plays the built program, $PROGRAM, with a list of 200,000 words and sentences of up to a page.
set -eu
. "$(dirname "$0")/helpers/functions.sh"

# Each reply should take about two seconds at most. The limit leaves room for a busy machine, and
# for the build that a plain `stet test` makes, which is half as fast.
seconds=40
moves='\n/undo\n/hint\n/finish\n'
address_word_list > list

# Four copies are nearly the most that it plans, and twenty are a page.
for count in 1 4 20; do
  # Its own words can finish this one.
  play_with_list $seconds "$(copies $count "$address")" "$moves"
  [ $count = 20 ] || grep -q '^Every letter is used' out

  # Only the list can finish this one.
  play_with_list $seconds "$(copies $count "$address" | tr -d u)" "$moves"
  [ $count = 20 ] || grep -q '^I lay ".*qat' out
done
