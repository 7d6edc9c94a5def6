#!/bin/sh
# Runs the built program, $PROGRAM, in an empty folder.
set -eu

"$PROGRAM" Am7 > printed
"$PROGRAM" Am7 --out saved
cmp printed saved
grep -q 'Stayed Late: Am7' saved

code=0
"$PROGRAM" H7 2> error || code=$?
[ "$code" = 2 ]
grep -q "can't read" error
