#!/bin/sh
# Runs the built program, $PROGRAM, which must print just what the unoptimized tests see.
set -eu
here=$(dirname "$0")

code=0
"$PROGRAM" < "$here/small.json" > out || code=$?
[ "$code" = 1 ]
diff "$here/small.out" out

# One of these aisles follows a named joint, and the other is too far from it.
code=0
"$PROGRAM" < "$here/aisles_along_y.json" > out || code=$?
[ "$code" = 1 ]
diff "$here/aisles_along_y.out" out

# Rack A loses its sixth level only with a wheel abreast of a foot, between two steps.
code=0
"$PROGRAM" "$here/../examples/warehouse.json" > out || code=$?
[ "$code" = 1 ]
[ "$(sed -n '/^Rack  Wanted/,$p' out | awk 'NR > 1 && NR < 6 { printf "%s", $3 }')" = 5446 ]

# A report that can't be written isn't mistaken for a verdict.
code=0
"$PROGRAM" < "$here/small.json" > /dev/full 2> err || code=$?
[ "$code" = 3 ]
grep -q 'the report is incomplete' err

"$PROGRAM" --help | grep -q usage
