#!/bin/sh
# Plays the built program, $PROGRAM, with a list of 200,000 words and sentences that nothing can
# finish. Run it in an empty folder.
set -eu
. "$(dirname "$0")/../test/word_list.sh"
. "$(dirname "$0")/../test/address.sh"

# These have more q's than u's, so every search goes on until it's cut short.
for count in 1 4 20; do
  play "$(copies $count | sed 's/equal/eqqqqqual/g')" '/ban qat\n'
  grep -q '^I have no finish to lay' out
done
