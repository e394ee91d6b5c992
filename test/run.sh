#!/bin/sh
# Runs the built program, $PROGRAM, in an empty folder.
set -eu

"$PROGRAM" Ada Lovelace > out
grep -qx 'Heap: aaa c d ee ll o v' out
