#!/bin/sh
# Runs the built program, $PROGRAM, which must print just what the unoptimized tests see.
set -eu
here=$(dirname "$0")

code=0
"$PROGRAM" < "$here/small.json" > out || code=$?
[ "$code" = 1 ]
diff "$here/small.out" out

"$PROGRAM" --help | grep -q usage
