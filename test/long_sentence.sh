#!/bin/sh
# Plays the built program, $PROGRAM, with a list of 200,000 words and sentences of up to a page.
set -eu
. "$(dirname "$0")/word_list.sh"
. "$(dirname "$0")/address.sh"

# Four copies are nearly the most that it plans, and twenty are a page.
for count in 1 4 20; do
  # Its own words can finish this one.
  play "$(copies $count)"
  [ $count = 20 ] || grep -q '^Every letter is used' out

  # Only the list can finish this one.
  play "$(copies $count | tr -d u)"
  [ $count = 20 ] || grep -q '^I lay ".*qat' out
done
