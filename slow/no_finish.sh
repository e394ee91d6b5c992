#!/bin/sh
# Plays the built program, $PROGRAM, with a list of 200,000 words and sentences that nothing can
# finish. Run it in an empty folder.
set -eu
. "$(dirname "$0")/../test/helpers/functions.sh"

# A reply may take three or four seconds here. The limit leaves room for a busy machine.
seconds=40
address_word_list > list

# These have more q's than u's, so every search goes on until it's cut short.
for count in 1 4 20; do
  sentence=$(copies $count "$address" | sed 's/equal/eqqqqqual/g')
  play_with_list $seconds "$sentence" '/ban qat\n\n/undo\n/hint\n/finish\n'
  grep -q '^I have no finish to lay' out
done
