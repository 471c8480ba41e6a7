# For other scripts to source. It writes and checks floors of 6 m panels, where each row of panels
# has an aisle between two racks.

# write_job LENGTH WIDTH [TRANSFER] writes job.json. With TRANSFER, every joint is named, in an entry
# that has those further fields.
write_job() {
  xs=$(seq -s , 1450 2700 $(($1 - 1000)))
  joints="\"x_mm\": [$(seq -s , 6000 6000 $(($1 - 1)))], \"y_mm\": [$(seq -s , 6000 6000 $(($2 - 1)))]"
  if [ $# = 3 ]; then joints="$joints, \"transfer\": [{$joints, $3}]"; fi

  racks=''
  aisles=''
  for y in $(seq 0 6000 $(($2 - 1))); do
    add_rack "south$y" $((y + 300))
    add_rack "north$y" $((y + 4600))
    aisles="$aisles,{\"name\": \"$y\", \"x_mm\": [500, $(($1 - 500))],
      \"y_mm\": [$((y + 1600)), $((y + 4400))]}"
  done

  cat > job.json <<END
{
  "slab": {"size_mm": [$1, $2], "thickness_mm": 250, "concrete_mpa": 32},
  "joints": {$joints},
  "ground_mpa_per_m": 50,
  "racks": [${racks#,}],
  "forklift": [
    {"ahead_mm": 0, "left_mm": 480, "contact_mm": [120, 180], "load_kn": 18},
    {"ahead_mm": 0, "left_mm": -480, "contact_mm": [120, 180], "load_kn": 18},
    {"ahead_mm": -1400, "left_mm": 0, "contact_mm": [100, 150], "load_kn": 6}
  ],
  "aisles": [${aisles#,}]
}
END
}

add_rack() {
  racks="$racks,{\"name\": \"$1\", \"levels\": 9, \"feet\": [{\"x_mm\": [$xs],
    \"y_mm\": [$2, $(($2 + 1100))], \"plate_mm\": [100, 100], \"empty_kn\": 1, \"level_kn\": 5}]}"
}

# check_job FEET runs job.json, which has that many feet, and leaves its report in out.
check_job() {
  code=0
  "$PROGRAM" job.json > out || code=$?
  [ "$code" = 1 ]

  # Every foot is checked and passes, and nothing on the map is overstressed.
  [ "$(grep -c ' ok$' out)" = "$1" ]
  [ "$(grep -c '^|.*#' out)" = 0 ]
}
