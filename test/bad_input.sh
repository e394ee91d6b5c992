#!/bin/sh
# Gives the built program, $PROGRAM, input that it can't read.
set -eu

# A folder can't be read as input.
code=0
"$PROGRAM" Ada < . > out 2> errors || code=$?
[ "$code" = 1 ]
grep -q '^mosaic: ' errors

# A name in Latin-1 is refused on the command line, as it is when it's typed.
code=0
"$PROGRAM" "$(printf 'Zo\353')" Bell < /dev/null > out 2> errors || code=$?
[ "$code" = 2 ] || { echo "a sentence that isn't UTF-8 gave: $(head -n 1 out)"; exit 1; }
[ "$(cat errors)" = "mosaic: That isn't UTF-8 text." ]
