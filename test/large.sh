#!/bin/sh
# Checks a floor of 60 m by 18 m, with 30 panels, 6 racks and 3 aisles.
set -eu

xs=$(seq -s , 1450 2700 59000)
racks=''
aisles=''

add_rack() {
  racks="$racks,{\"name\": \"$1\", \"levels\": 9, \"feet\": [{\"x_mm\": [$xs],
    \"y_mm\": [$2, $(($2 + 1100))], \"plate_mm\": [100, 100], \"empty_kn\": 1, \"level_kn\": 5}]}"
}

for y in $(seq 0 6000 12000); do
  add_rack "south$y" $((y + 300))
  add_rack "north$y" $((y + 4600))
  aisles="$aisles,{\"name\": \"$y\", \"x_mm\": [500, 59500], \"y_mm\": [$((y + 1600)), $((y + 4400))]}"
done

cat > job.json <<END
{
  "slab": {"size_mm": [60000, 18000], "thickness_mm": 250, "concrete_mpa": 32},
  "joints": {"x_mm": [$(seq -s , 6000 6000 54000)], "y_mm": [$(seq -s , 6000 6000 12000)]},
  "ground_mpa_per_m": 50,
  "racks": [${racks#,}],
  "forklift": [
    {"ahead_mm": 0, "left_mm": 480, "contact_mm": [120, 180], "load_kn": 18},
    {"ahead_mm": 0, "left_mm": -480, "contact_mm": [120, 180], "load_kn": 18},
    {"ahead_mm": -1400, "left_mm": 0, "contact_mm": [100, 150], "load_kn": 6}
  ],
  "aisles": [${aisles#,}]
}
END

code=0
"$PROGRAM" job.json > out || code=$?
[ "$code" = 1 ]

# Every foot is checked and passes, and nothing on the map is overstressed.
[ "$(grep -c ' ok$' out)" = 264 ]
[ "$(grep -c '^|.*#' out)" = 0 ]

# The three rows of panels are alike, so they must get the same levels.
for side in south north; do
  [ "$(sed -n '/^ALLOWABLE/,$p' out | awk "/^$side/ { print \$3 }" | sort -u | wc -l)" = 1 ]
done
