#!/bin/sh
# Each job in reports/ must get just the report that's beside it, and exit with 0 only if it passes.
set -eu

for job in "$(dirname "$0")"/reports/*.json; do
  code=0
  "$PROGRAM" --map-size 30 "$job" > out || code=$?
  diff "${job%.json}.out" out
  if grep -q '^PASS: ' out; then [ "$code" = 0 ]; else [ "$code" = 1 ]; fi
done
