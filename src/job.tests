import ./samples { small_job, small_text }

fn refusal(text: Str) -> Text {
  _ = parse(text) catch e { return e.reason }
  "accepted"
}

fn refusal_after(before: Str, after: Str) -> Text { refusal(small_text.replace(before, after)) }

test "a job is read, with defaults for what it leaves out" {
  job = parse(small_text.replace(`, "step_mm": 1000`, ""))
  expect job.slab == Slab { size_mm: (4000, 2500), thickness_mm: 250, concrete_mpa: 32.0 }
  expect job.joints == Joints { x_mm: [2000], y_mm: [] }
  expect job.racks.all(rack => rack.existing_levels == 0)
  expect job.aisles[0].step_mm == 500
  expect job.factors == Factors { rack: 1.2, forklift: 1.6, concrete: 1.5 }
  expect job.limits == Limits { lift_mm: 5, ground_kpa: none }
}

test refusal_after {
  `"thickness_mm": 250`, `"thickness_mm": 25` => `"slab.thickness_mm": must be 50 to 1000`
  `_per_m": 50`, `_per_m": 0.05`              => `"ground_mpa_per_m": must be 1 to 1000`
  `_per_m": 50`, `_per_m": "NaN"`             => `"ground_mpa_per_m": must be 1 to 1000`
  `"levels": 8`, `"levels": 7.5`              => `"racks[0].levels": must be a whole number`
  `"load_kn": 5`, `"load_kn": -5`             => `"forklift[1].load_kn": must be 0 to 1000`
  `[1400, 1600]`, `[1600, 1400]`              => `"aisles[0]": x_mm and y_mm must each go from low to high`
  `[3400]`, `[]`                              => `"racks[1].feet[0]": needs at least one x and one y`
  `"Main"`, `"a\nb"`                          => `"aisles[0].name": can't be blank or hold control characters`
  `"Short"`, `"Long"`                         => "more than one rack is named Long"
}

fn read_existing(value: Str) -> Text {
  text = small_text.replace(`"levels": 8`, "\"levels\": 8, \"existing_levels\": {value}")
  job = parse(text) catch e { return e.reason }
  "{job.racks[0].existing_levels} of {job.racks[0].levels}"
}

test read_existing {
  "0"   => "0 of 8"
  "8"   => "8 of 8"
  "9"   => `"racks[0]": existing_levels can't be more than levels`
  "101" => `"racks[0].existing_levels": must be 0 to 100`
  "-1"  => `"racks[0].existing_levels": must be 0 to 100`
  "2.5" => `"racks[0].existing_levels": must be a whole number`
}

test "existing levels that aren't a number are refused, and aren't taken as left out" {
  expect read_existing(each("null", `"5"`, "true", "[5]"))
    .starts_with(`"racks[0].existing_levels": `)
}

fn read_limits(limits: Str) -> Text {
  job = parse(small_text.replace(`"racks":`, "\"limits\": {limits}, \"racks\":")) catch e {
    return e.reason
  }

  "{job.limits.lift_mm} mm, {job.limits.ground_kpa.map(limit => "{limit} kPa") else "unchecked"}"
}

test read_limits {
  `{}`                                   => "5 mm, unchecked"
  `{"lift_mm": 1}`                       => "1 mm, unchecked"
  `{"ground_kpa": 1}`                    => "5 mm, 1 kPa"
  `{"lift_mm": 25, "ground_kpa": 10000}` => "25 mm, 10000 kPa"
  `{"lift_mm": 0}`                       => `"limits.lift_mm": must be 1 to 25`
  `{"lift_mm": 26}`                      => `"limits.lift_mm": must be 1 to 25`
  `{"lift_mm": 2.5}`                     => `"limits.lift_mm": must be a whole number`
  `{"ground_kpa": 0}`                    => `"limits.ground_kpa": must be 1 to 10000`
  `{"ground_kpa": 10001}`                => `"limits.ground_kpa": must be 1 to 10000`
}

test "a limit that isn't a number is refused, and isn't taken as left out" {
  (field, value) = (each("lift_mm", "ground_kpa"), each("null", `"5"`, "true", "[5]"))
  expect read_limits("\{\"{field}\": {value}}").starts_with("\"limits.{field}\": ")
}

fn read_transfer(transfer: Str) -> Text {
  refusal_after(`"x_mm": [2000]`, "\"x_mm\": [2000], \"transfer\": {transfer}")
    .trim_prefix(`"joints.transfer`)
}

test read_transfer {
  `[]`                                        => "accepted"
  `[{"x_mm": [2000], "percent": 1, "capacity_kn_per_m": 1}]` => "accepted"
  `[{"x_mm": [2000], "y_mm": [], "percent": 25, "capacity_kn_per_m": 1000}]` => "accepted"
  `[{"x_mm": [2000], "percent": 0}]`          => `[0].percent": must be 1 to 25`
  `[{"x_mm": [2000], "percent": 26}]`         => `[0].percent": must be 1 to 25`
  `[{"x_mm": [2000], "percent": 2.5}]`        => `[0].percent": must be a whole number`
  `[{"percent": 25}]`                         => `[0]": must name at least one joint`
  `[{"x_mm": [], "y_mm": [], "percent": 25}]` => `[0]": must name at least one joint`
}

test "a capacity is a whole number from 1 to 1000, and nothing else is taken as left out" {
  value = each("0", "1001", "2.5", "null", `"5"`)
  expect read_transfer("[\{\"x_mm\": [2000], \"percent\": 25, \"capacity_kn_per_m\": {value}}]")
    .starts_with(`[0].capacity_kn_per_m": `)
}

test "a transfer of any other shape is refused" {
  transfer = each(
    "null",
    `{"x_mm": [2000], "percent": 25}`,
    `[{"x_mm": [2000]}]`,
    `[{"x_mm": [2000], "y_mm": null, "percent": 25}]`,
    `[{"x_mm": [2000], "percent": 25, "capacity": 40}]`,
  )

  expect read_transfer(transfer) != "accepted"
}

test "nothing that would be checked can be left empty" {
  job = small_job()
  expect refusal(json.encode(Job { ..job, racks: [] })) == "there must be at least one rack"
  expect refusal(json.encode(Job { ..job, aisles: [] })) == "there must be at least one aisle"
  expect refusal(json.encode(Job { ..job, forklift: [] })) == "the forklift has no wheels"
  footless = Rack { name: "R", levels: 1, feet: [] }
  expect refusal(json.encode(Job { ..job, racks: [footless] })) == "rack R has no feet"
}

expect refusal_after(`"step_mm"`, `"step"`).ends_with("Did you mean step_mm?")
expect refusal_after(`"racks":`, `"racks"`).contains("line 5")
