#!/bin/sh
# Checks README.md's floor of 120 m by 60 m, with every joint passing load. It takes some minutes.
# Run it in an empty folder, with PROGRAM naming the built program.
set -eu
. "$(dirname "$0")/../test/racked_floor.sh"

write_job 120000 60000 '"percent": 25, "capacity_kn_per_m": 40'
check_job 1760

# Every joint is listed, and is within its capacity.
[ "$(awk '/^[xy] = [0-9]+ +25% / && $5 > 0 && $5 <= 40' out | wc -l)" = 28 ]
