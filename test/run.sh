#!/bin/sh
# Runs the built program, $PROGRAM, in an empty folder.
set -eu

echo 'dirty room' | "$PROGRAM" Dormitory > out
[ "$(tail -n 1 out)" = '    dirty room' ]
