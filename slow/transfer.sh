#!/bin/sh
# Checks README.md's floor of 120 m by 60 m, with every joint passing load. It takes some minutes.
# Run it in an empty folder, with PROGRAM naming the built program.
set -eu

xs=$(seq -s , 1450 2700 119000)
joints="\"x_mm\": [$(seq -s , 6000 6000 114000)], \"y_mm\": [$(seq -s , 6000 6000 54000)]"
racks=''
aisles=''

add_rack() {
  racks="$racks,{\"name\": \"$1\", \"levels\": 9, \"feet\": [{\"x_mm\": [$xs],
    \"y_mm\": [$2, $(($2 + 1100))], \"plate_mm\": [100, 100], \"empty_kn\": 1, \"level_kn\": 5}]}"
}

for y in $(seq 0 6000 54000); do
  add_rack "south$y" $((y + 300))
  add_rack "north$y" $((y + 4600))
  aisles="$aisles,{\"name\": \"$y\", \"x_mm\": [500, 119500], \"y_mm\": [$((y + 1600)), $((y + 4400))]}"
done

cat > job.json <<END
{
  "slab": {"size_mm": [120000, 60000], "thickness_mm": 250, "concrete_mpa": 32},
  "joints": {$joints, "transfer": [{$joints, "percent": 25, "capacity_kn_per_m": 40}]},
  "ground_mpa_per_m": 50,
  "racks": [${racks#,}],
  "forklift": [
    {"ahead_mm": 0, "left_mm": 480, "contact_mm": [120, 180], "load_kn": 18},
    {"ahead_mm": 0, "left_mm": -480, "contact_mm": [120, 180], "load_kn": 18},
    {"ahead_mm": -1400, "left_mm": 0, "contact_mm": [100, 150], "load_kn": 6}
  ],
  "aisles": [${aisles#,}]
}
END

code=0
"$PROGRAM" job.json > out || code=$?
[ "$code" = 1 ]

# Every foot is checked and passes, and nothing on the map is overstressed.
[ "$(grep -c ' ok$' out)" = 1760 ]
[ "$(grep -c '^|.*#' out)" = 0 ]

# Every joint is listed, and is within its capacity.
[ "$(awk '/^[xy] = [0-9]+ +25% / && $5 > 0 && $5 <= 40' out | wc -l)" = 28 ]
