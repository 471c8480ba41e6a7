#!/bin/sh
# Checks a floor of 60 m by 18 m, with 30 panels, 6 racks and 3 aisles.
set -eu
. "$(dirname "$0")/racked_floor.sh"

write_job 60000 18000
check_job 264

# The three rows of panels are alike, so they must get the same levels.
for side in south north; do
  [ "$(sed -n '/^ALLOWABLE/,$p' out | awk "/^$side/ { print \$3 }" | sort -u | wc -l)" = 1 ]
done
